import json
import tasks
import server/scenarios
import ./helpers {
  decide, hash_of, id_of, join, new_project, reviewer, set_flags, upload, with_server,
}

with scenarios

test "an entry says who did what and when, and only a decision's has a board and a verdict" {
  with_server(() => {
    (ann, rae) = (join("ann"), reviewer("rae", "animal_care"))
    path = new_project(ann, ["animals"])
    _ = upload(ann, path, "one")
    decided = decide(rae, path, "animal_care", "approve", "one")
    no_file: Text? = none
    entries = ann.get("{path}/history")
    expect entries.json_at("items.0")
      == json.object()
        .put("number", 1)
        .put("at", entries.text_at("items.0.at"))
        .put("by_id", id_of(ann))
        .put("by", "ann@example.com")
        .put("kind", "registered")
        .put("hazards", ["animals"])
        .put("sha256", no_file)
        .put("status", "awaiting_protocol")
        .finish()
    expect entries.text_at("items.1.at") == decided.text_at("protocol.uploaded_at")
    expect entries.json_at("items.2")
      == json.object()
        .put("number", 3)
        .put("at", decided.text_at("reviews.0.last_decision.decided_at"))
        .put("by_id", id_of(rae))
        .put("by", "rae@example.com")
        .put("kind", "decided")
        .put("hazards", ["animals"])
        .put("sha256", hash_of("one"))
        .put("status", "cleared")
        .put("board", "animal_care")
        .put("verdict", "approve")
        .put("comment", "")
        .finish()
  })
}

// Decisions that are saved in the same instant leave the project exactly as it was.
test "each of several identical decisions at once is an entry" {
  with_server(() => {
    (ann, rae) = (join("ann"), reviewer("rae", "animal_care"))
    path = new_project(ann, ["animals"])
    _ = upload(ann, path, "one")
    replies = tasks.map_index(8, _ => decide(rae, path, "animal_care", "approve", "one"))
    expect replies.all(reply => reply.status() == 200)
    entries = ann.get("{path}/history")
    expect entries.int_at("items.size") == 10 and entries.int_at("items.9.number") == 10
    expect entries.text_at("items.8.at") == entries.text_at("items.9.at")
  })
}

test "of changes that race, just the accepted ones are entries, and a withdrawal is the last" {
  with_server(() => {
    (ann, rae) = (join("ann"), reviewer("rae", "animal_care"))
    path = new_project(ann, ["animals"])
    _ = upload(ann, path, "one")
    kinds = ["uploaded", "decided", "flags_changed", "withdrawn"]
    replies = simulate(only: [], () => tasks.map_index(kinds.size, i => match kinds[i] {
      "uploaded" => upload(ann, path, "two")
      "decided" => decide(rae, path, "animal_care", "approve", "one")
      "flags_changed" => set_flags(ann, path, ["animals", "people"])
      else => ann.delete(path)
    }))

    entries = ann.get("{path}/history")
    var recorded = List<Text>()
    for i in 2..entries.int_at("items.size") {
      expect entries.int_at("items.{i}.number") == i + 1
      recorded.push(entries.text_at("items.{i}.kind"))
    }

    for i, kind in kinds {
      expect recorded.count(other => other == kind) == if replies[i].status() < 300 { 1 } else { 0 }
    }

    expect recorded.last() == "withdrawn"
  })
}
