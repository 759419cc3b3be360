// Send-backs whose boards a project no longer needs.
import server/scenarios { Checkpoint, checkpoint, wait }
import ./helpers {
  count_entries, decide, join, mails_to, new_project, organizer, pdf, reviewer, set_flags, titles,
  upload, url_of, with_server,
}

with scenarios

// Whether the organizer has had just one mail, which has all of these words.
fn was_told_once(since: Checkpoint, words: [Str]) -> Bool {
  wait(5s)
  [mail] = mails_to("olga", since) else return false
  words.all(word => mail.body.contains(word))
}

test "unticking a flag drops its board's objection, until the board is needed again" {
  with_server(() => {
    (olga, ann, bo, rae) = (organizer(), join("ann"), join("bo"), reviewer("rae", "animal_care"))
    since = checkpoint()
    _ = upload(bo, new_project(bo, []), "C")
    mice = new_project(ann, ["animals"], title: "Mice", student: "Sam")
    _ = upload(ann, mice, "A")
    _ = decide(rae, mice, "animal_care", "send_back", "A")
    _ = upload(ann, mice, "B")
    wait(5s)
    expect mails_to("olga", since).is_empty()

    unflagged = set_flags(ann, mice, [])
    expect unflagged.text_at("status") == "cleared"
    expect unflagged.json_at("dropped_objections") == `["animal_care"]`
    expect count_entries(ann, mice) == 5
    words = ["Mice", unflagged.text_at("id"), "Sam", "ann@example.com", "animal-care board"]
    expect was_told_once(since, words)

    query = "dropped=true&status=cleared"
    for person in [olga, ann] { expect titles(person, "/projects", query) == ["Mice"] }
    for person in [bo, rae] { expect titles(person, "/projects", query).is_empty() }
    for path in ["{mice}/history", url_of(mice, "A")] { expect rae.get(path).status() == 404 }

    flagged = set_flags(ann, mice, ["animals"])
    expect flagged.text_at("status") == "in_review"
    expect flagged.json_at("dropped_objections") == "[]"
    expect count_entries(rae, mice) == 6

    // Once the board has approved, there's no objection left to drop.
    expect decide(rae, mice, "animal_care", "approve", "B").status() == 200
    expect set_flags(ann, mice, []).json_at("dropped_objections") == "[]"
    expect was_told_once(since, words)
  })
}

test "withdrawing a project drops every objection to it, in one notice to the organizer" {
  with_server(() => {
    (olga, ann, bo) = (organizer(), join("ann"), join("bo"))
    (rae, sue) = (reviewer("rae", "animal_care"), reviewer("sue", "scientific_review"))
    since = checkpoint()
    _ = new_project(ann, [], title: "Mice")
    _ = new_project(bo, [], title: "Beans")
    mould = new_project(ann, ["animals", "chemicals", "microbes"], title: "Mould")
    _ = upload(ann, mould, "A")
    _ = decide(rae, mould, "animal_care", "send_back", "A")
    _ = decide(sue, mould, "scientific_review", "send_back", "A")

    expect ann.delete(mould).status() == 204
    expect was_told_once(since, ["Mould", "animal-care board", "scientific review committee"])
    for person in [ann, olga] {
      shown = person.get(mould)
      expect shown.text_at("status") == "withdrawn"
      expect shown.json_at("hazards") == `["animals","chemicals","microbes"]`
      expect shown.json_at("required_boards") == "[]" and shown.json_at("reviews") == "[]"
      expect shown.json_at("dropped_objections") == `["animal_care","scientific_review"]`
      expect count_entries(person, mould) == 5
      expect person.get(url_of(mould, "A")).body == pdf("A")
    }

    for person in [rae, sue] { expect person.get(mould).status() == 404 }
    expect decide(rae, mould, "animal_care", "approve", "A").status() == 404
    expect titles(olga, "/projects") == ["Mice", "Beans"]
    for query in ["status=withdrawn", "dropped=true"] {
      expect titles(olga, "/projects", query) == ["Mould"]
    }
  })
}
