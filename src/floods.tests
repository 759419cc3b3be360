// One person repeats a change through the real routes, for as long as they're let.
import server/scenarios { Reply, TestClient, move_clock }
import ./helpers { decide, join, new_project, register, reviewer, set_flags, upload, with_server }

with scenarios

type Chore = toggle_flag | revise | register_or_withdraw | change_verdict | reword_comment

// `path` is the project that the chore is done to.
data Flood { chore: Chore, by: TestClient, path: Text, saved: Int = 0 }

// Does the chore once more, and returns whether that was saved.
fn Flood.again(edit self) -> Bool {
  is_even = @saved % 2 == 0
  reply: Reply = match @chore {
    :toggle_flag => set_flags(@by, @path, [if is_even { "people" } else { "animals" }])
    :revise => upload(@by, @path, "plan {@saved}")
    :register_or_withdraw => if is_even { @by.delete(@path) } else { register(@by, ["animals"]) }
    :change_verdict =>
      decide(@by, @path, "animal_care", if is_even { "approve" } else { "send_back" }, "plan")
    :reword_comment => decide(@by, @path, "animal_care", "send_back", "plan", "{@saved}")
  }

  if reply.status() >= 300 {
    expect reply.status() == 409 and reply.contains("too many changes")
    return false
  }

  if reply.status() == 201 { @path = "/projects/{reply.text_at("id")}" }
  @saved += 1
  true
}

test "whatever someone keeps changing, 3,000 are saved in a day, and nobody else is held up" {
  set_time_limit(5m)
  chore = each(Chore.all)
  with_server(() => {
    (ann, bo, rae) = (join("ann"), join("bo"), reviewer("rae", "animal_care"))
    path = new_project(ann, ["animals"])
    _ = upload(ann, path, "plan")
    move_clock(24h)

    by = if chore is :change_verdict | :reword_comment { rae } else { ann }
    var flood = Flood { chore, by, path }
    for done in 0..3_000 {
      // Withdrawn projects count toward a teacher's 1,000, so those can't fill a day by themselves.
      if chore is :register_or_withdraw {
        flood.chore = if done < 1_100 { :toggle_flag } else { chore }
      }

      expect flood.again()
    }

    expect not flood.again()
    expect register(bo, ["animals"]).status() == 201

    move_clock(23h)
    expect not flood.again()
    move_clock(1h)
    expect flood.again()
  })
}
