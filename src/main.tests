// Tests of the whole server, which find each route by themselves.
import server/access_test { Customer }
import server/request_search
import server/scenarios { anonymous }
import server/two_worlds
import ./hazards { Board }
import ./helpers {
  decide, id_of, join, log_in, mailed_code, new_project, organizer, reviewer, seat, send_invitation,
  unseat, upload, with_server,
}

with scenarios

// The organizer stands in for a reviewer here, since both see more than one teacher's projects.
fn set_up_teacher(name: Str) -> Customer {
  (teacher, spare) = (join(name), log_in(name))
  path = new_project(teacher, ["animals"])
  _ = teacher.get("{path}/history")
  _ = teacher.get(upload(teacher, path, "by {name}").text_at("protocol.url"))
  _ = upload(teacher, new_project(teacher, ["people", "animals", "microbes"]), "waiting, by {name}")
  olga = organizer()
  for board in Board.all { _ = seat(olga, board.name, id_of(olga)) }

  for verdict in ["send_back", "approve"] {
    _ = decide(olga, path, "animal_care", verdict, "by {name}")
  }

  // This is refused for its password, so the search is left a code that still works.
  code = mailed_code("new{name}", () => { _ = send_invitation(olga, "new{name}") })
  expect anonymous().post("/password", "code={code}&password=short", :form).status() == 400

  Customer {
    people: [teacher],
    staff: [olga],
    staff_only: ["/people/*", "/boards/*", "/projects/:id/decisions/:board"],
    leavers: [(spare, spare.new_request("POST", "/logout", ""))],
  }
}

test "each route keeps teachers apart" {
  set_time_limit(5m)
  access_test.run(with_server, set_up_teacher)
}

test "no sequence of requests breaks a rule" (seed: request_search.Seed) {
  request_search.run(with_server, seed, set_up_teacher)
}

// This runs in two worlds, and Ann has her project in only one. The others try every route, and
// must be sent the same in both. Logging in is left out, because the test would replay the
// organizer's password as Bo, and take the new random token for a leak.
test "other teachers and other boards can't tell that Ann has a project" {
  set_time_limit(5m)
  two_worlds.run(with_server, except: ["POST /login"], worlds => {
    (ann, bo, hal) = (join("ann"), join("bo"), reviewer("hal", "human_subjects"))
    _ = worlds.secretly(
      owner: ann,
      outsiders: [bo, hal, anonymous()],
      () => upload(ann, new_project(ann, ["animals"]), "plan"),
    )

    for outsider in [bo, hal, anonymous()] { _ = unseat(outsider, "animal_care", id_of(hal)) }
  })
}

// Here the outsiders have lists of their own to page through, and the secret is a whole review.
test "a hidden project leaves no trace in other people's pages, filters and queues" {
  set_time_limit(5m)
  two_worlds.run(with_server, except: ["POST /login"], worlds => {
    (ann, bo) = (join("ann"), join("bo"))
    (hal, rae) = (reviewer("hal", "human_subjects"), reviewer("rae", "animal_care"))
    for _ in 0..2 { _ = upload(bo, new_project(bo, ["people"]), "survey") }
    _ = worlds.secretly(owner: ann, outsiders: [bo, hal], () => {
      gone = new_project(ann, ["animals"])
      _ = upload(ann, gone, "gone")
      _ = decide(rae, gone, "animal_care", "send_back", "gone")
      _ = ann.delete(gone)

      path = new_project(ann, ["animals", "microbes"])
      _ = upload(ann, path, "plan")
      decide(rae, path, "animal_care", "send_back", "plan", "No water?")
    })

    for outsider in [bo, hal] { _ = unseat(outsider, "animal_care", id_of(rae)) }

    worlds.also_get([
      "/projects?limit=1",
      "/projects?limit=2",
      "/projects?status=sent_back",
      "/projects?status=withdrawn",
      "/projects?dropped=true",
      "/boards/human_subjects/queue?limit=2",
    ])
  })
}
