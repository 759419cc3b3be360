// The cases of the ticket "Keep each project's record". They run in order on one server.
import json { Json }
import server/scenarios { Checkpoint, TestClient, checkpoint, kill, start, wait }
import ./helpers {
  count_entries, count_mails, decide, hash_of, id_of, join, last_mail_to, mails_to, new_project,
  organizer, pdf, read_all, read_pages, reviewer, set_flags, titles, upload, url_of, with_server,
}

with scenarios

data Line is Json { number: Int, kind: Text, sha256: Text?, status: Text }

// `mice` is that project's path, and `since` is from before it was registered.
data Cast {
  olga: TestClient,
  ann: TestClient,
  bo: TestClient,
  rae: TestClient,
  sue: TestClient,
  since: Checkpoint,
  mice: Text,
}

fn history(person: TestClient, path: Str) -> List<Line> { read_all<Line>(person, "{path}/history") }

fn Cast.olgas_mails(self) -> Int {
  wait(5s)
  mails_to("olga", @since).size
}

fn Cast.olga_was_told(self, words: [Str]) -> Bool {
  body = last_mail_to("olga", @since).body
  words.all(word => body.contains(word))
}

fn Cast.review_mice(self) {
  _ = upload(@ann, @mice, "A")
  _ = decide(@rae, @mice, "animal_care", "send_back", "A", "Too few cages")
  _ = upload(@ann, @mice, "B")
  _ = decide(@rae, @mice, "animal_care", "approve", "B")
  expect history(@ann, @mice) == [
    Line { number: 1, kind: "registered", sha256: none, status: "awaiting_protocol" },
    Line { number: 2, kind: "uploaded", sha256: hash_of("A"), status: "in_review" },
    Line { number: 3, kind: "decided", sha256: hash_of("A"), status: "sent_back" },
    Line { number: 4, kind: "uploaded", sha256: hash_of("B"), status: "in_review" },
    Line { number: 5, kind: "decided", sha256: hash_of("B"), status: "cleared" },
  ]

  entries = @ann.get("{@mice}/history")
  expect ["by_id", "by", "board", "verdict", "comment"].map(
    name => entries.text_at("items.2.{name}")
  ) == [id_of(@rae), "rae@example.com", "animal_care", "send_back", "Too few cages"]
  for person in [@rae, @olga] { expect person.get("{@mice}/history").body == entries.body }
  for person in [@bo, @sue] { expect person.get("{@mice}/history").status() == 404 }

  pages = read_pages<Line>(@ann, "{@mice}/history", "limit=2")
  expect pages.map(page => page.map(line => line.number)) == [[1, 2], [3, 4], [5]]
}

fn Cast.change_nothing(self) {
  for file in ["A", "B"] { expect @rae.get(url_of(@mice, file)).body == pdf(file) }
  stale = decide(@rae, @mice, "animal_care", "approve", "A")
  expect stale.status() == 409 and stale.text_at("error") == "not_current"
  _ = upload(@bo, new_project(@bo, [], title: "Beans"), "C")
  expect @olga.get(url_of(@mice, "C")).status() == 404
  expect upload(@ann, @mice, "B").status() == 200
  expect set_flags(@ann, @mice, ["animals"]).status() == 200
  expect @ann.call_with_bytes("PUT", "{@mice}/protocol", "some text").status() == 415
  expect count_entries(@ann, @mice) == 5
}

fn Cast.go_back_to_earlier_file(self) {
  first_five = @ann.get("{@mice}/history").json_at("items")
  expect upload(@ann, @mice, "A").text_at("status") == "in_review"
  expect history(@ann, @mice)[5]
    == Line { number: 6, kind: "uploaded", sha256: hash_of("A"), status: "in_review" }
  expect @ann.get("{@mice}/history?limit=5").json_at("items") == first_five

  repeater = @rae.with_header("idempotency-key", "once")
  for _ in 0..2 {
    expect decide(repeater, @mice, "animal_care", "send_back", "A").status() == 200
  }

  expect count_entries(@ann, @mice) == 7
  expect @olgas_mails() == 0
}

fn Cast.drop_objection(self) {
  _ = upload(@ann, @mice, "B")
  unflagged = set_flags(@ann, @mice, [])
  expect unflagged.text_at("status") == "cleared"
  expect unflagged.json_at("dropped_objections") == `["animal_care"]`
  expect count_entries(@ann, @mice) == 9
  expect @olgas_mails() == 1
  id = unflagged.text_at("id")
  expect @olga_was_told(["Mice", id, "Sam", "ann@example.com", "animal-care board"])

  query = "dropped=true&status=cleared"
  for person in [@olga, @ann] { expect titles(person, "/projects", query) == ["Mice"] }
  for person in [@bo, @rae] { expect titles(person, "/projects", query).is_empty() }
  expect @rae.get("{@mice}/history").status() == 404
  expect @rae.get(url_of(@mice, "A")).status() == 404
}

fn Cast.need_board_again(self) {
  flagged = set_flags(@ann, @mice, ["animals"])
  expect flagged.text_at("status") == "in_review" and flagged.json_at("dropped_objections") == "[]"
  expect count_entries(@rae, @mice) == 10
  expect decide(@rae, @mice, "animal_care", "approve", "B").status() == 200
  expect set_flags(@ann, @mice, []).json_at("dropped_objections") == "[]"
  expect @olgas_mails() == 1
}

fn Cast.withdraw_after_objections(self, mould: Str) {
  _ = upload(@ann, mould, "A")
  wait(5s)
  quiet = checkpoint()
  _ = set_flags(@ann, mould, ["animals", "chemicals", "microbes"])
  wait(5s)
  expect count_mails(quiet) == 0
  expect history(@ann, mould)[2].kind == "flags_changed"

  _ = decide(@rae, mould, "animal_care", "send_back", "A")
  _ = decide(@sue, mould, "scientific_review", "send_back", "A")
  expect @ann.delete(mould).status() == 204
  for person in [@ann, @olga] {
    shown = person.get(mould)
    expect shown.text_at("status") == "withdrawn"
    expect shown.json_at("hazards") == `["animals","chemicals","microbes"]`
    expect shown.json_at("required_boards") == "[]" and shown.json_at("reviews") == "[]"
    expect shown.json_at("dropped_objections") == `["animal_care","scientific_review"]`
    expect count_entries(person, mould) == 6
    expect person.get(url_of(mould, "A")).body == pdf("A")
  }

  expect @olgas_mails() == 2
  expect @olga_was_told(["Mould", "animal-care board", "scientific review committee"])
  for person in [@rae, @sue] { expect person.get(mould).status() == 404 }
  expect titles(@olga, "/projects") == ["Mice", "Beans"]
  for query in ["status=withdrawn", "dropped=true"] {
    expect titles(@olga, "/projects", query) == ["Mould"]
  }
}

fn Cast.keep_everything(self, mould: Str) {
  entries = [mould, @mice].map(path => @ann.get("{path}/history").body)
  for refused in [upload(@ann, mould, "B"), set_flags(@ann, mould, []), @ann.delete(mould)] {
    expect refused.status() == 409 and refused.text_at("error") == "withdrawn"
  }

  expect @olga.delete(mould).status() == 403
  expect decide(@rae, mould, "animal_care", "approve", "A").status() == 404

  // In two days the store has rewritten its files, and cleared away any upload that no row holds.
  for pause in [1s, 48h] {
    wait(pause, jumps: 10)
    kill()
    start([])
    expect [mould, @mice].map(path => @ann.get("{path}/history").body) == entries
    expect count_entries(@ann, mould) == 6 and count_entries(@ann, @mice) == 12
    expect @ann.get(url_of(mould, "A")).body == pdf("A")
    for file in ["A", "B"] { expect @ann.get(url_of(@mice, file)).body == pdf(file) }
  }
}

// The eighth case, of data that an earlier release saved, is in test/upgrade.stet.
test "the fair keeps each project's record, from its registration to its withdrawal" {
  with_server(() => {
    (olga, ann, bo) = (organizer(), join("ann"), join("bo"))
    (rae, sue) = (reviewer("rae", "animal_care"), reviewer("sue", "scientific_review"))
    since = checkpoint()
    cast = Cast {
      olga,
      ann,
      bo,
      rae,
      sue,
      since,
      mice: new_project(ann, ["animals"], title: "Mice", student: "Sam"),
    }

    cast.review_mice()
    cast.change_nothing()
    cast.go_back_to_earlier_file()
    cast.drop_objection()
    cast.need_board_again()

    mould = new_project(ann, ["animals", "chemicals"], title: "Mould")
    cast.withdraw_after_objections(mould)
    cast.keep_everything(mould)
  })
}
