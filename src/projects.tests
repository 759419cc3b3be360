import server/scenarios { anonymous, wait }
import ./helpers {
  Listed, decide, join, new_project, organizer, pdf, read_pages, register, reviewer, set_flags,
  upload, with_server,
}

with scenarios

test "a teacher registers a project with its flags" {
  with_server(() => {
    made = register(join("ann"), ["microbes", "people", "microbes"])
    expect made.status() == 201
    expect made.text_at("title") == "Mazes by ann"
    expect made.json_at("hazards") == `["people","microbes"]`
    expect register(anonymous(), []).status() == 401
  })
}

test "a project needs a title, a student and a list of known flags" {
  with_server(() => {
    ann = join("ann")
    for body in [
      `{"title":" ","student":"Sam","hazards":[]}`,
      `{"title":"Mazes","hazards":[]}`,
      `{"title":"Mazes","student":"Sam"}`,
      `{"title":"Mazes","student":"Sam","hazards":null}`,
      `{"title":"Mazes","student":"Sam","hazards":["lasers"]}`,
    ] {
      expect ann.post("/projects", body).status() == 400
    }
  })
}

test "a title and a student's name have at most 200 characters, and a comment 4,000" {
  with_server(() => {
    (ann, rae) = (join("ann"), reviewer("rae", "animal_care"))
    path = new_project(ann, ["animals"])
    _ = upload(ann, path, "one")
    for extra in [0, 1] {
      long = "é".repeat(200 + extra)
      for (title, student) in [(long, Text("Sam")), (Text("Mazes"), long)] {
        expect register(ann, ["people"], title, student).status()
          == if extra == 0 { 201 } else { 400 }
      }

      expect decide(rae, path, "animal_care", "approve", "one", "é".repeat(4_000 + extra)).status()
        == if extra == 0 { 200 } else { 400 }
    }
  })
}

test "the flags decide which boards are required" {
  with_server(() => {
    ann = join("ann")
    path = new_project(ann, [])
    expect ann.get(path).json_at("required_boards") == "[]"
    expect set_flags(ann, path, ["people"]).json_at("required_boards") == `["human_subjects"]`
    expect set_flags(ann, path, ["chemicals", "microbes", "animals"]).status() == 200
    expect ann.get(path).json_at("required_boards") == `["animal_care","scientific_review"]`
  })
}

test "another teacher can't find a project, and the organizer can only look" {
  with_server(() => {
    (olga, ann, bo) = (organizer(), join("ann"), join("bo"))
    path = new_project(ann, ["people"])
    expect bo.get(path).status() == 404
    expect bo.get("/projects").int_at("items.size") == 0
    expect set_flags(bo, path, []).status() == 404
    expect olga.get(path).status() == 200
    expect set_flags(olga, path, []).status() == 403
  })
}

test "projects are listed in pages, oldest first" {
  with_server(() => {
    (ann, bo) = (join("ann"), join("bo"))
    paths = [new_project(ann, []), new_project(bo, []), new_project(ann, [])]
    pages = read_pages<Listed>(ann, "/projects", "limit=1")
    expect pages.map(page => page.map(project => project.path())) == [[paths[0]], [paths[2]]]
    expect organizer().get("/projects").int_at("items.size") == 3
  })
}

test "a page has 50 items unless it's given a limit, which is from 1 to 200" {
  with_server(() => {
    (olga, ann, rae) = (organizer(), join("ann"), reviewer("rae", "animal_care"))
    paths = List.filled_by(51, _ => new_project(ann, ["animals"]))
    for path in paths { _ = upload(ann, path, "A") }
    queue = "/boards/animal_care/queue"
    expect read_pages<Listed>(ann, "/projects").map(page => page.size) == [50, 1]
    expect read_pages<Listed>(rae, queue).map(page => page.size) == [50, 1]

    history = "{paths[0]}/history"
    for (person, path) in [(ann, "/projects"), (rae, queue), (ann, history), (olga, "/people")] {
      statuses = [0, 1, 200, 201].map(limit => person.get("{path}?limit={limit}").status())
      expect statuses == [400, 200, 200, 400]
    }
  })
}

test "the organizer lists the projects that are cleared for judging day" {
  with_server(() => {
    (olga, ann) = (organizer(), join("ann"))
    (safe, risky, _) = (new_project(ann, []), new_project(ann, ["microbes"]), new_project(ann, []))
    for path in [safe, risky] { _ = upload(ann, path, "plan") }
    cleared = olga.get("/projects?status=cleared")
    expect cleared.int_at("items.size") == 1 and "/projects/{cleared.text_at("items.0.id")}" == safe
    expect olga.get("/projects?status=fine").status() == 400
    expect olga.get("/projects?dropped=maybe").status() == 400
  })
}

test "its teacher withdraws a project, which leaves the queues and the list, and keeps its file" {
  with_server(() => {
    (ann, rae) = (join("ann"), reviewer("rae", "animal_care"))
    path = new_project(ann, ["animals"])
    url = upload(ann, path, "maze plan").text_at("protocol.url")
    live = rae.stream("/boards/animal_care/events")
    expect live.read_for(200ms).size == 1

    expect rae.delete(path).status() == 403
    expect ann.delete(path).status() == 204
    expect ann.get(path).text_at("status") == "withdrawn"
    expect rae.get(path).status() == 404
    expect live.read_for(200ms).size == 1
    expect rae.get("/boards/animal_care/queue").int_at("items.size") == 0
    live.close()
    expect ann.get("/projects").int_at("items.size") == 0
    expect ann.get("/projects?status=withdrawn").json_at("items.0") == ann.get(path).body
    wait(5m)
    expect ann.get(url).body == pdf("maze plan")
  })
}

test "a withdrawn project refuses every change, even one that would leave it as it is" {
  with_server(() => {
    ann = join("ann")
    path = new_project(ann, [])
    expect upload(ann, path, "one").text_at("status") == "cleared"
    expect ann.delete(path).status() == 204
    for refused in [
      upload(ann, path, "one"),
      upload(ann, path, "two"),
      set_flags(ann, path, []),
      set_flags(ann, path, ["people"]),
      ann.delete(path),
    ] {
      expect refused.status() == 409 and refused.text_at("error") == "withdrawn"
    }

    expect organizer().delete(path).status() == 403
    expect organizer().get("/projects?status=cleared").int_at("items.size") == 0
  })
}
