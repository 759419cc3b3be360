import json
import tasks
import server/scenarios { Reply, TestClient, anonymous, checkpoint, kill, move_clock, start, wait }
import ./helpers {
  Listed, count_entries, count_mails, decide, hash_of, id_of, join, mails_to, new_project,
  organizer, pdf, read_all, register, reviewer, seat, send_invitation, set_disabled, set_flags,
  titles, upload, url_of, with_server,
}

with scenarios

fn moved_paths(reply: Reply) -> List<Text> {
  expect reply.status() == 200
  json.decode<Moved>(reply.body).moved.map(id => "/projects/{id}")
}

fn teacher_and_status(person: TestClient, path: Str) -> (Text, Text) {
  shown = person.get(path)
  (shown.text_at("teacher_id"), shown.text_at("status"))
}

test "a handover changes only a project's teacher, and its entry names both" {
  with_server(() => {
    (olga, ann, bo) = (organizer(), join("ann"), join("bo"))
    (ann_id, bo_id) = (id_of(ann), id_of(bo))
    path = new_project(ann, ["animals"])
    _ = upload(ann, path, "one")
    before = decide(reviewer("rae", "animal_care"), path, "animal_care", "approve", "one")
    expect helpers.hand_over(olga, ann_id, bo_id).body
      == json.object().put("moved", [before.text_at("id")]).finish()
    expect bo.get(path).body == before.body.replace(ann_id, bo_id)

    entries = bo.get("{path}/history")
    expect entries.json_at("items.3")
      == json.object()
        .put("number", 4)
        .put("at", entries.text_at("items.3.at"))
        .put("by_id", id_of(olga))
        .put("by", "olga@example.com")
        .put("kind", "handed_over")
        .put("hazards", ["animals"])
        .put("sha256", hash_of("one"))
        .put("status", "cleared")
        .put("from_id", ann_id)
        .put("to_id", bo_id)
        .finish()
    expect set_flags(ann, path, []).status() == 404
    expect set_flags(bo, path, []).status() == 200
  })
}

test "moved projects keep their places and entries, and mail nobody unless they're sent back" {
  with_server(() => {
    (olga, ann, bo, rae) = (organizer(), join("ann"), join("bo"), reviewer("rae", "animal_care"))
    (ann_id, bo_id) = (id_of(ann), id_of(bo))
    mice = new_project(ann, ["animals"], title: "Mice")
    _ = upload(ann, mice, "A")
    _ = decide(rae, mice, "animal_care", "approve", "A")
    _ = new_project(bo, [], title: "Beans")
    fish = new_project(ann, ["animals"], title: "Fish")
    _ = upload(ann, fish, "A")
    _ = upload(bo, new_project(bo, ["animals"], title: "Ants"), "A")
    first_three = ann.get("{mice}/history").json_at("items")
    wait(5s)

    since = checkpoint()
    expect moved_paths(helpers.hand_over(olga, ann_id, bo_id)) == [mice, fish]
    expect teacher_and_status(olga, mice) == (bo_id, "cleared")
    expect teacher_and_status(olga, fish) == (bo_id, "in_review")
    expect titles(bo, "/projects") == ["Mice", "Beans", "Fish", "Ants"]
    expect titles(rae, "/boards/animal_care/queue") == ["Fish", "Ants"]
    expect bo.get("{mice}/history?limit=3").json_at("items") == first_three
    wait(5s)
    expect count_mails(since) == 0
  })
}

test "the new teacher carries on with a project, and the old one has nothing more to do with it" {
  with_server(() => {
    (olga, ann, bo) = (organizer(), join("ann"), join("bo"))
    (rae, _) = (reviewer("rae", "animal_care"), reviewer("rob", "animal_care"))
    (ann_id, bo_id, mice) = (id_of(ann), id_of(bo), new_project(ann, ["animals"]))
    _ = upload(ann, mice, "A")
    _ = decide(rae, mice, "animal_care", "approve", "A")
    _ = helpers.hand_over(olga, ann_id, bo_id)

    expect titles(ann, "/projects").is_empty()
    for path in [mice, "{mice}/history", url_of(mice, "A")] { expect ann.get(path).status() == 404 }
    expect upload(ann, mice, "B").status() == 404
    expect moved_paths(helpers.hand_over(olga, ann_id, bo_id)).is_empty()
    expect count_entries(olga, mice) == 4
    wait(5s)

    since = checkpoint()
    expect upload(bo, mice, "B").text_at("status") == "in_review"
    wait(5s)
    expect ["bo", "rae", "rob", "ann"].map(name => mails_to(name, since).size) == [1, 1, 1, 0]

    kill()
    start([])
    expect teacher_and_status(olga, mice) == (bo_id, "in_review") and count_entries(olga, mice) == 5
    for file in ["A", "B"] { expect bo.get(url_of(mice, file)).body == pdf(file) }
  })
}

test "a withdrawn project stays with its teacher, and gains no entry" {
  with_server(() => {
    (olga, ann, bo) = (organizer(), join("ann"), join("bo"))
    (gone, kept) = (new_project(ann, []), new_project(ann, []))
    _ = ann.delete(gone)
    before = [ann.get(gone).body, ann.get("{gone}/history").body]
    reply = helpers.hand_over(olga, id_of(ann), id_of(bo))
    expect moved_paths(reply) == [kept]
    expect [ann.get(gone).body, ann.get("{gone}/history").body] == before
    expect bo.get(gone).status() == 404
  })
}

test "a handover is refused first for its caller, then for its path, and then for its body" {
  with_server(() => {
    (olga, ann) = (organizer(), join("ann"))
    for body in [`{"to":"nobody"}`, `{"to":""}`, `{"to":7}`, `{}`, ""] {
      expect anonymous().post("/people/nobody/handover", body).status() == 401
      expect ann.post("/people/nobody/handover", body).status() == 403
      expect olga.post("/people/nobody/handover", body).status() == 404
      expect olga.post("/people/{id_of(olga)}/handover", body).status() == 400
    }

    // That holds even though Ann has nothing to move.
    ann_id = id_of(ann)
    for to_id in ["", "ann@example.com", ann_id, "x".repeat(60_000)] {
      expect helpers.hand_over(olga, ann_id, to_id).text_at("error") == "bad_teacher"
    }
  })
}

// Returns a teacher's list of projects and their histories, as she's sent them.
fn everything_of(teacher: TestClient) -> List<Text> {
  projects = read_all<Listed>(teacher, "/projects")
  [teacher.get("/projects").body]
    + projects.map(project => teacher.get("{project.path()}/history").body)
}

test "a refused handover changes nothing, and a smaller one may still fit" {
  set_time_limit(120s)
  with_server(() => {
    (olga, ann, bo, cy) = (organizer(), join("ann"), join("bo"), join("cy"))
    rae = reviewer("rae", "animal_care")
    (ann_id, bo_id, cy_id) = (id_of(ann), id_of(bo), id_of(cy))
    for _ in 0..4 { _ = upload(ann, new_project(ann, ["animals"]), "A") }
    for _ in 0..999 { expect register(bo, []).status() == 201 }
    frogs = new_project(cy, ["animals"])
    _ = upload(cy, frogs, "A")
    _ = decide(rae, frogs, "animal_care", "send_back", "A")
    _ = set_disabled(olga, cy_id, true)
    before = everything_of(ann)
    expect before.size == 1 + 4

    expect helpers.hand_over(ann, ann_id, id_of(rae)).status() == 403
    expect helpers.hand_over(olga, "nobody", ann_id).status() == 404
    for to_id in ["nobody", cy_id, ann_id] {
      refused = helpers.hand_over(olga, ann_id, to_id)
      expect refused.status() == 400 and refused.text_at("error") == "bad_teacher"
    }

    expect helpers.hand_over(olga, ann_id, bo_id).status() == 409
    expect everything_of(ann) == before

    expect moved_paths(helpers.hand_over(olga, cy_id, bo_id)) == [frogs]
    expect teacher_and_status(olga, frogs) == (bo_id, "sent_back")
    expect register(bo, []).status() == 409
  })
}

test "projects can go to an invitee, to the organizer, and back to their first teacher" {
  with_server(() => {
    (olga, ann) = (organizer(), join("ann"))
    path = new_project(ann, [])
    ids = [id_of(ann), send_invitation(olga, "bo").text_at("id"), id_of(olga), id_of(ann)]
    for i in 1..ids.size {
      expect helpers.hand_over(olga, ids[i - 1], ids[i]).int_at("moved.size") == 1
      expect olga.get(path).text_at("teacher_id") == ids[i]
    }

    expect upload(ann, path, "one").status() == 200
  })
}

test "a new teacher's own send-back stands until she revises the file" {
  with_server(() => {
    (ann, rae, rob) = (join("ann"), reviewer("rae", "animal_care"), reviewer("rob", "animal_care"))
    path = new_project(ann, ["animals"])
    _ = upload(ann, path, "one")
    _ = decide(rae, path, "animal_care", "send_back", "one")
    _ = helpers.hand_over(organizer(), id_of(ann), id_of(rae))
    expect decide(rae, path, "animal_care", "approve", "one").text_at("error") == "own_project"
    expect decide(rob, path, "animal_care", "approve", "one").text_at("error")
      == "already_sent_back"
    _ = upload(rae, path, "two")
    expect decide(rob, path, "animal_care", "approve", "two").text_at("status") == "cleared"
  })
}

fn is_own_project(reply: Reply) -> Bool {
  reply.status() == 403 and reply.text_at("error") == "own_project"
}

test "a reviewer's approval still counts once she's handed the project, but she decides no more" {
  with_server(() => {
    (olga, ann) = (organizer(), join("ann"))
    (rae, rob) = (reviewer("rae", "animal_care"), reviewer("rob", "animal_care"))
    (ann_id, rae_id, frogs) = (id_of(ann), id_of(rae), new_project(ann, ["animals"]))
    _ = upload(ann, frogs, "A")
    _ = decide(rae, frogs, "animal_care", "approve", "A")
    expect set_disabled(olga, ann_id, true).status() == 200
    expect moved_paths(helpers.hand_over(olga, ann_id, rae_id)) == [frogs]
    expect teacher_and_status(olga, frogs) == (rae_id, "cleared")

    expect is_own_project(decide(rae, frogs, "animal_care", "send_back", "A"))
    expect decide(rob, frogs, "animal_care", "send_back", "A").status() == 200
    expect teacher_and_status(olga, frogs) == (rae_id, "sent_back")
  })
}

test "none of a project's old teachers decides on it, whichever file is current" {
  with_server(() => {
    (olga, ann, bo) = (organizer(), join("ann"), join("bo"))
    (rae, rob) = (reviewer("rae", "animal_care"), reviewer("rob", "animal_care"))
    fish = new_project(rae, ["animals"])
    _ = upload(rae, fish, "A")
    _ = helpers.hand_over(olga, id_of(rae), id_of(bo))
    _ = helpers.hand_over(olga, id_of(bo), id_of(ann))
    for verdict in ["approve", "send_back"] {
      expect is_own_project(decide(rae, fish, "animal_care", verdict, "A"))
    }

    // That comes before anything about the board or the file, for the present teacher too.
    for teacher in [rae, ann] {
      expect is_own_project(decide(teacher, fish, "human_subjects", "approve", "never sent"))
    }

    expect ann.get(fish).text_at("status") == "in_review"
    expect count_entries(ann, fish) == 4

    wait(5s)
    since = checkpoint()
    _ = upload(ann, fish, "B")
    wait(5s)
    expect mails_to("rae", since).size == 1
    expect rae.get(url_of(fish, "B")).body == pdf("B")

    kill()
    start([])
    expect is_own_project(decide(rae, fish, "animal_care", "approve", "B"))
    expect decide(rob, fish, "animal_care", "approve", "B").text_at("status") == "cleared"

    // Until he's seated, Bo may not see it.
    expect decide(bo, fish, "animal_care", "send_back", "B").status() == 404
    _ = seat(olga, "animal_care", id_of(bo))
    expect is_own_project(decide(bo, fish, "animal_care", "send_back", "B"))
  })
}

test "a handover may fill the new teacher's 1,000, counting her withdrawn ones, and frees the old one's" {
  set_time_limit(120s)
  with_server(() => {
    (olga, ann, bo) = (organizer(), join("ann"), join("bo"))
    (ann_id, bo_id) = (id_of(ann), id_of(bo))
    _ = bo.delete(new_project(bo, []))
    paths = List.filled_by(1_000, _ => new_project(ann, []))
    refused = helpers.hand_over(olga, ann_id, bo_id)
    expect refused.status() == 409 and refused.text_at("error") == "conflict"
    expect refused.contains("the new teacher would have too many projects")
    expect bo.get("/projects").int_at("items.size") == 0

    _ = ann.delete(paths[0])
    expect register(ann, []).status() == 409
    expect helpers.hand_over(olga, ann_id, bo_id).int_at("moved.size") == 999
    expect register(bo, []).status() == 409
    expect register(ann, []).status() == 201
  })
}

test "each project that moves is one of the organizer's changes, and they move together or not at all" {
  set_time_limit(120s)
  with_server(() => {
    (olga, ann, bo) = (organizer(), join("ann"), join("bo"))
    (ann_id, bo_id) = (id_of(ann), id_of(bo))
    paths = List.filled_by(100, _ => new_project(ann, []))
    for i in 0..29 {
      (from_id, to_id) = if i % 2 == 0 { (ann_id, bo_id) } else { (bo_id, ann_id) }
      expect helpers.hand_over(olga, from_id, to_id).int_at("moved.size") == 100
    }

    extra = new_project(bo, [])
    refused = helpers.hand_over(olga, bo_id, ann_id)
    expect refused.status() == 409 and refused.contains("too many changes")
    expect ann.get("/projects").int_at("items.size") == 0
    expect count_entries(bo, paths[0]) == 30

    // The refusal used none of her changes, and moving nothing needs none.
    _ = bo.delete(extra)
    expect helpers.hand_over(olga, bo_id, ann_id).int_at("moved.size") == 100
    expect helpers.hand_over(olga, bo_id, ann_id).body == `{"moved":[]}`
    expect register(olga, []).status() == 409
    expect helpers.hand_over(olga, ann_id, bo_id).status() == 409
    move_clock(24h)
    expect helpers.hand_over(olga, ann_id, bo_id).status() == 200
  })
}

// Sends each of a teacher's writes under a key of its own, so a second call repeats them.
fn keyed_writes(teacher: TestClient, path: Str) -> List<Reply> {
  [
    register(teacher.with_header("idempotency-key", "register"), ["animals"]),
    set_flags(teacher.with_header("idempotency-key", "flag"), path, ["animals"]),
    upload(teacher.with_header("idempotency-key", "upload"), path, "one"),
  ]
}

test "an old teacher's repeated write shows her the project only if she may still see it" {
  board = each("animal_care", "human_subjects")
  with_server(() => {
    (olga, ann, bo) = (organizer(), reviewer("ann", board), join("bo"))
    path = new_project(ann, [])
    firsts = keyed_writes(ann, path)
    _ = helpers.hand_over(olga, id_of(ann), id_of(bo))
    for i, repeat in keyed_writes(ann, path) {
      if board == "animal_care" {
        expect repeat.status() == firsts[i].status() and repeat.body == firsts[i].body
      } else {
        expect repeat.status() == 404 and repeat.body == ann.get("/projects/none").body
      }
    }

    expect olga.get("/projects").int_at("items.size") == 2
    expect count_entries(bo, path) == 4
  })
}

test "a repeated handover gets its first reply, and doesn't move a newer project" {
  with_server(() => {
    (olga, ann, bo) = (organizer().with_header("idempotency-key", "once"), join("ann"), join("bo"))
    _ = new_project(ann, [])
    first = helpers.hand_over(olga, id_of(ann), id_of(bo))
    newer = new_project(ann, [])
    expect helpers.hand_over(olga, id_of(ann), id_of(bo)).body == first.body
    expect ann.get(newer).status() == 200
  })
}

test "of handovers and changes that race, one handover wins, and the old teacher's all come before it" {
  set_time_limit(120s)
  with_server(() => {
    (olga, ann, rae) = (organizer(), join("ann"), reviewer("rae", "animal_care"))
    (ann_id, heirs) = (id_of(ann), [id_of(rae), id_of(olga)])
    path = new_project(ann, ["animals"])
    _ = upload(ann, path, "one")
    replies = simulate(only: [], () => tasks.map_index(5, i => match i {
      0 | 1 => helpers.hand_over(olga, ann_id, heirs[i])
      2 => decide(rae, path, "animal_care", "approve", "one")
      3 => upload(ann, path, "two")
      else => ann.delete(path)
    }))

    var teacher_id = copy ann_id
    entries = olga.get("{path}/history")
    for i in 2..entries.int_at("items.size") {
      (kind, by_id) = (entries.text_at("items.{i}.kind"), entries.text_at("items.{i}.by_id"))
      expect (by_id == teacher_id) == (kind == "uploaded" or kind == "withdrawn")
      if kind == "handed_over" { teacher_id = entries.text_at("items.{i}.to_id") }
    }

    winners = [0, 1].filter(i => replies[i].int_at("moved.size") == 1).map(i => heirs[i])
    expect winners == if replies[4].status() == 204 { [] } else { [teacher_id] }
    expect olga.get(path).text_at("teacher_id") == teacher_id
    expect entries.int_at("items.size")
      == 2 + winners.size + replies[2..].count(reply => reply.status() < 300)
  })
}

test "an upload that's still arriving when its project is handed over is refused" {
  with_server(() => {
    (olga, ann, bo) = (organizer(), join("ann"), join("bo"))
    (ann_id, bo_id, path) = (id_of(ann), id_of(bo), new_project(ann, []))
    replies = tasks.map_index(2, i => {
      if i == 0 { return upload(ann.with_slow_body(4s), path, "late") }
      _ = tasks.sleep(2s)
      helpers.hand_over(olga, ann_id, bo_id)
    })

    expect replies.map(reply => reply.status()) == [404, 200]
    expect bo.get(url_of(path, "late")).status() == 404
  })
}
