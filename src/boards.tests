import server/scenarios
import ./helpers {
  decide, id_of, join, new_project, organizer, reviewer, set_flags, upload, with_server,
}

with scenarios

test "the organizer seats and unseats reviewers, and nobody else can" {
  with_server(() => {
    (olga, rae) = (organizer(), join("rae"))
    (list, id) = ("/boards/animal_care/reviewers", id_of(rae))
    expect helpers.seat(rae, "animal_care", id).status() == 403
    expect helpers.seat(olga, "animal_care", "nobody").status() == 404
    expect helpers.seat(olga, "lasers", id).status() == 404
    for _ in 0..2 { expect helpers.seat(olga, "animal_care", id).status() == 204 }
    expect olga.get(list).json_at("reviewer_ids") == `["` + id + `"]`
    expect olga.get("/boards/human_subjects/reviewers").json_at("reviewer_ids") == "[]"

    expect helpers.unseat(rae, "animal_care", id).status() == 403
    expect helpers.unseat(olga, "animal_care", id).status() == 204
    expect olga.get(list).json_at("reviewer_ids") == "[]"
  })
}

test "a reviewer sees a project only while it needs a board that they sit on" {
  with_server(() => {
    (ann, rae) = (join("ann"), reviewer("rae", "animal_care"))
    path = new_project(ann, ["people"])
    url = upload(ann, path, "plan").text_at("protocol.url")
    expect rae.get(path).status() == 404 and rae.get(url).status() == 404
    expect rae.get("/projects").int_at("items.size") == 0

    _ = set_flags(ann, path, ["people", "animals"])
    expect rae.get(path).status() == 200 and rae.get(url).status() == 200
    expect rae.get("/projects").int_at("items.size") == 1
    expect set_flags(rae, path, []).status() == 403 and upload(rae, path, "mine").status() == 403

    _ = helpers.unseat(organizer(), "animal_care", id_of(rae))
    expect rae.get(path).status() == 404 and rae.get(url).status() == 404
  })
}

test "repeating a decision doesn't show a project to a reviewer who has lost sight of it" {
  cause = each("unflagged", "withdrawn", "unseated")
  with_server(() => {
    (ann, rae) = (join("ann"), reviewer("rae", "animal_care"))
    path = new_project(ann, ["animals"])
    _ = upload(ann, path, "plan")
    repeater = rae.with_header("idempotency-key", "once")
    first = decide(repeater, path, "animal_care", "approve", "plan")
    expect first.contains("Pupil of ann")
    expect decide(repeater, path, "animal_care", "approve", "plan").body == first.body

    _ = match cause {
      "unflagged" => set_flags(ann, path, ["people"])
      "withdrawn" => ann.delete(path)
      else => helpers.unseat(organizer(), "animal_care", id_of(rae))
    }

    expect decide(repeater, path, "animal_care", "approve", "plan").status() == 404
  })
}
