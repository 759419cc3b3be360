// Tests of the whole server, which find each route by themselves.
import server/access_test { Customer }
import server/request_search
import server/scenarios
import ./helpers { join, log_in, new_project, organizer, upload, with_server }

with scenarios

fn set_up_teacher(name: Str) -> Customer {
  (teacher, spare) = (join(name), log_in(name))
  path = new_project(teacher, ["animals"])
  _ = teacher.get(upload(teacher, path, "by {name}").text_at("protocol.url"))
  Customer {
    people: [teacher],
    staff: [organizer()],
    staff_only: ["/people/*", "/boards/:board/reviewers/*"],
    leavers: [(spare, spare.new_request("POST", "/logout", ""))],
  }
}

test "each route keeps teachers apart" {
  set_time_limit(5m)
  access_test.run(with_server, set_up_teacher)
}

test "no sequence of requests breaks a rule" (seed: request_search.Seed) {
  request_search.run(with_server, seed, set_up_teacher)
}
