import json { Json }
import tasks
import server/scenarios { TestClient, checkpoint, kill, start, wait }
import ./helpers {
  count_entries, count_mails, decide, hash_of, id_of, join, new_project, organizer, pdf, read_all,
  read_pages, reviewer, set_flags, upload, url_of, with_server,
}

with scenarios

data Line is Json { number: Int, kind: Text, sha256: Text?, status: Text }

fn lines_of(person: TestClient, path: Str) -> List<Line> {
  read_all<Line>(person, "{path}/history")
}

// Registers a project whose file "A" is sent back and whose file "B" is approved, and returns its
// path. That's five entries.
fn cleared_on_revision(teacher: TestClient, by: TestClient) -> Text {
  path = new_project(teacher, ["animals"])
  _ = upload(teacher, path, "A")
  _ = decide(by, path, "animal_care", "send_back", "A", "Too few cages")
  _ = upload(teacher, path, "B")
  _ = decide(by, path, "animal_care", "approve", "B")
  path
}

test "a history has each step of a review, in pages, for just those who may see the project" {
  with_server(() => {
    (olga, ann, bo) = (organizer(), join("ann"), join("bo"))
    (rae, sue) = (reviewer("rae", "animal_care"), reviewer("sue", "scientific_review"))
    path = cleared_on_revision(ann, rae)
    expect lines_of(ann, path) == [
      Line { number: 1, kind: "registered", sha256: none, status: "awaiting_protocol" },
      Line { number: 2, kind: "uploaded", sha256: hash_of("A"), status: "in_review" },
      Line { number: 3, kind: "decided", sha256: hash_of("A"), status: "sent_back" },
      Line { number: 4, kind: "uploaded", sha256: hash_of("B"), status: "in_review" },
      Line { number: 5, kind: "decided", sha256: hash_of("B"), status: "cleared" },
    ]

    entries = ann.get("{path}/history")
    fields = ["by_id", "by", "board", "verdict", "comment"]
    expect fields.map(name => entries.text_at("items.2.{name}"))
      == [id_of(rae), "rae@example.com", "animal_care", "send_back", "Too few cages"]
    for person in [rae, olga] { expect person.get("{path}/history").body == entries.body }
    for person in [bo, sue] { expect person.get("{path}/history").status() == 404 }
    for file in ["A", "B"] { expect rae.get(url_of(path, file)).body == pdf(file) }

    pages = read_pages<Line>(ann, "{path}/history", "limit=2")
    expect pages.map(page => page.map(line => line.number)) == [[1, 2], [3, 4], [5]]
  })
}

test "a request that's refused, repeated or changes nothing adds no entry" {
  with_server(() => {
    (ann, rae) = (join("ann"), reviewer("rae", "animal_care"))
    path = cleared_on_revision(ann, rae)
    stale = decide(rae, path, "animal_care", "approve", "A")
    expect stale.status() == 409 and stale.text_at("error") == "not_current"
    expect upload(ann, path, "B").status() == 200
    expect set_flags(ann, path, ["animals"]).status() == 200
    expect ann.call_with_bytes("PUT", "{path}/protocol", "some text").status() == 415
    expect count_entries(ann, path) == 5

    repeater = rae.with_header("idempotency-key", "once")
    for _ in 0..2 {
      expect decide(repeater, path, "animal_care", "send_back", "B").status() == 200
    }

    expect count_entries(ann, path) == 6
  })
}

test "going back to an earlier file is a new entry, and alters no older one" {
  with_server(() => {
    ann = join("ann")
    path = cleared_on_revision(ann, reviewer("rae", "animal_care"))
    first_five = ann.get("{path}/history").json_at("items")
    expect upload(ann, path, "A").text_at("status") == "in_review"
    expect lines_of(ann, path)[5..]
      == [Line { number: 6, kind: "uploaded", sha256: hash_of("A"), status: "in_review" }]
    expect ann.get("{path}/history?limit=5").json_at("items") == first_five
  })
}

test "a change of flags that mails nobody is still an entry" {
  with_server(() => {
    ann = join("ann")
    for (name, board) in [("rae", "animal_care"), ("sue", "scientific_review")] {
      _ = reviewer(name, board)
    }

    path = new_project(ann, ["animals", "chemicals"])
    _ = upload(ann, path, "A")
    wait(5s)
    since = checkpoint()
    _ = set_flags(ann, path, ["animals", "chemicals", "microbes"])
    wait(5s)
    expect count_mails(since) == 0
    expect lines_of(ann, path).map(line => line.kind) == ["registered", "uploaded", "flags_changed"]
  })
}

test "histories and files outlast kills and days, even those of a withdrawn project" {
  with_server(() => {
    (ann, rae) = (join("ann"), reviewer("rae", "animal_care"))
    (kept, gone) = (cleared_on_revision(ann, rae), cleared_on_revision(ann, rae))
    for file in ["A", "B"] { _ = upload(ann, kept, file) }
    _ = ann.delete(gone)
    entries = [kept, gone].map(path => ann.get("{path}/history").body)
    for refused in [upload(ann, gone, "A"), set_flags(ann, gone, []), ann.delete(gone)] {
      expect refused.status() == 409
    }

    // In two days the store has rewritten its files, and cleared away any upload that no row holds.
    for pause in [1s, 48h] {
      wait(pause, jumps: 10)
      kill()
      start([])
      expect [kept, gone].map(path => ann.get("{path}/history").body) == entries
      expect count_entries(ann, kept) == 7 and count_entries(ann, gone) == 6
      for path in [kept, gone] {
        for file in ["A", "B"] { expect ann.get(url_of(path, file)).body == pdf(file) }
      }
    }
  })
}

test "an entry says who did what and when, and only a decision's has a board and a verdict" {
  with_server(() => {
    (ann, rae) = (join("ann"), reviewer("rae", "animal_care"))
    path = new_project(ann, ["animals"])
    _ = upload(ann, path, "one")
    decided = decide(rae, path, "animal_care", "approve", "one")
    no_file: Text? = none
    entries = ann.get("{path}/history")
    expect entries.json_at("items.0")
      == json.object()
        .put("number", 1)
        .put("at", entries.text_at("items.0.at"))
        .put("by_id", id_of(ann))
        .put("by", "ann@example.com")
        .put("kind", "registered")
        .put("hazards", ["animals"])
        .put("sha256", no_file)
        .put("status", "awaiting_protocol")
        .finish()
    expect entries.text_at("items.1.at") == decided.text_at("protocol.uploaded_at")
    expect entries.json_at("items.2")
      == json.object()
        .put("number", 3)
        .put("at", decided.text_at("reviews.0.last_decision.decided_at"))
        .put("by_id", id_of(rae))
        .put("by", "rae@example.com")
        .put("kind", "decided")
        .put("hazards", ["animals"])
        .put("sha256", hash_of("one"))
        .put("status", "cleared")
        .put("board", "animal_care")
        .put("verdict", "approve")
        .put("comment", "")
        .finish()
  })
}

// Decisions that are saved in the same instant leave the project exactly as it was.
test "each of several identical decisions at once is an entry" {
  with_server(() => {
    (ann, rae) = (join("ann"), reviewer("rae", "animal_care"))
    path = new_project(ann, ["animals"])
    _ = upload(ann, path, "one")
    replies = tasks.map_index(8, _ => decide(rae, path, "animal_care", "approve", "one"))
    expect replies.all(reply => reply.status() == 200)
    entries = ann.get("{path}/history")
    expect entries.int_at("items.size") == 10 and entries.int_at("items.9.number") == 10
    expect entries.text_at("items.8.at") == entries.text_at("items.9.at")
  })
}

test "of changes that race, just the accepted ones are entries, and a withdrawal is the last" {
  with_server(() => {
    (ann, rae) = (join("ann"), reviewer("rae", "animal_care"))
    path = new_project(ann, ["animals"])
    _ = upload(ann, path, "one")
    kinds = ["uploaded", "decided", "flags_changed", "withdrawn"]
    replies = simulate(only: [], () => tasks.map_index(kinds.size, i => match kinds[i] {
      "uploaded" => upload(ann, path, "two")
      "decided" => decide(rae, path, "animal_care", "approve", "one")
      "flags_changed" => set_flags(ann, path, ["animals", "people"])
      else => ann.delete(path)
    }))

    entries = ann.get("{path}/history")
    var recorded = List<Text>()
    for i in 2..entries.int_at("items.size") {
      expect entries.int_at("items.{i}.number") == i + 1
      recorded.push(entries.text_at("items.{i}.kind"))
    }

    for i, kind in kinds {
      expect recorded.count(other => other == kind) == if replies[i].status() < 300 { 1 } else { 0 }
    }

    expect recorded.last() == "withdrawn"
  })
}
