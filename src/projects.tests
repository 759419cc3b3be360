import server/scenarios { anonymous }
import ./helpers { join, new_project, organizer, register, set_flags, with_server }

with scenarios

test "a teacher registers a project with its flags" {
  with_server(() => {
    made = register(join("ann"), ["microbes", "people", "microbes"])
    expect made.status() == 201
    expect made.text_at("title") == "Mazes by ann"
    expect made.json_at("hazards") == `["people","microbes"]`
    expect register(anonymous(), []).status() == 401
  })
}

test "a project needs a title, a student and a list of known flags" {
  with_server(() => {
    ann = join("ann")
    for body in [
      `{"title":" ","student":"Sam","hazards":[]}`,
      `{"title":"Mazes","hazards":[]}`,
      `{"title":"Mazes","student":"Sam"}`,
      `{"title":"Mazes","student":"Sam","hazards":null}`,
      `{"title":"Mazes","student":"Sam","hazards":["lasers"]}`,
    ] {
      expect ann.post("/projects", body).status() == 400
    }
  })
}

test "the flags decide which boards are required" {
  with_server(() => {
    ann = join("ann")
    path = new_project(ann, [])
    expect ann.get(path).json_at("required_boards") == "[]"
    expect set_flags(ann, path, ["people"]).json_at("required_boards") == `["human_subjects"]`
    expect set_flags(ann, path, ["chemicals", "microbes", "animals"]).status() == 200
    expect ann.get(path).json_at("required_boards") == `["animal_care","scientific_review"]`
  })
}

test "another teacher can't find a project, and the organizer can only look" {
  with_server(() => {
    (olga, ann, bo) = (organizer(), join("ann"), join("bo"))
    path = new_project(ann, ["people"])
    expect bo.get(path).status() == 404
    expect bo.get("/projects").int_at("items.size") == 0
    expect set_flags(bo, path, []).status() == 404
    expect olga.get(path).status() == 200
    expect set_flags(olga, path, []).status() == 403
  })
}

test "projects are listed in pages, oldest first" {
  with_server(() => {
    (ann, bo) = (join("ann"), join("bo"))
    paths = [new_project(ann, []), new_project(bo, []), new_project(ann, [])]
    first = ann.get("/projects?limit=1")
    second = ann.get("/projects?limit=1&from={first.text_at("next")}")
    expect "/projects/{first.text_at("items.0.id")}" == paths[0]
    expect "/projects/{second.text_at("items.0.id")}" == paths[2]
    expect second.json_at("next") == "null"
    expect organizer().get("/projects").int_at("items.size") == 3
  })
}
