import server/scenarios { anonymous }
import ./helpers { join, register, with_server }

with scenarios

test "a teacher registers a project with its flags" {
  with_server(() => {
    made = register(join("ann"), ["microbes", "people", "microbes"])
    expect made.status() == 201
    expect made.text_at("title") == "Mazes by ann"
    expect made.json_at("hazards") == `["people","microbes"]`
    expect register(anonymous(), []).status() == 401
  })
}

test "a project needs a title, a student and a list of known flags" {
  with_server(() => {
    ann = join("ann")
    for body in [
      `{"title":" ","student":"Sam","hazards":[]}`,
      `{"title":"Mazes","hazards":[]}`,
      `{"title":"Mazes","student":"Sam"}`,
      `{"title":"Mazes","student":"Sam","hazards":null}`,
      `{"title":"Mazes","student":"Sam","hazards":["lasers"]}`,
    ] {
      expect ann.post("/projects", body).status() == 400
    }
  })
}
