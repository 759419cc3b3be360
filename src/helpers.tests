// Steps that the scenes share. A scene runs the real server on a simulated network, disk and clock.
import json
import server/scenarios { Reply, TestClient, anonymous, as_user }
import ./main

pub fn with_server(scene: fn()) { scenarios.run(main.main, scene) }

pub fn join(name: Str) -> TestClient {
  as_user(name).with_login(anonymous().post("/join", "name={name}&password={name}+password", :form))
}

pub fn log_in(name: Str) -> TestClient {
  as_user(name)
    .with_login(anonymous().post("/login", "name={name}&password={name}+password", :form))
}

pub fn register(teacher: TestClient, hazards: [Str]) -> Reply {
  body = json.object()
    .put("title", "Mazes by {teacher.name}")
    .put("student", "Pupil of {teacher.name}")
    .put("hazards", hazards.map(hazard => Text(hazard)))

  teacher.post("/projects", body.finish())
}
