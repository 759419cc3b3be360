// The cases of the ticket "Hand a teacher's projects to another". They run in order on one server.
import json { Json }
import server/scenarios { Reply, TestClient, checkpoint, kill, start, wait }
import ./helpers {
  count_entries, count_mails, decide, hand_over, hash_of, id_of, join, mails_to, new_project,
  organizer, pdf, register, reviewer, set_disabled, titles, upload, url_of, with_server,
}

with scenarios

data Moved is Json { moved: List<Text> }

// `ids` are by name, since someone who's disabled can't log in to give theirs. `mice` is that
// project's path.
data Cast {
  olga: TestClient,
  ann: TestClient,
  bo: TestClient,
  cy: TestClient,
  di: TestClient,
  rae: TestClient,
  rob: TestClient,
  ids: Map<Text, Text>,
  mice: Text,
}

fn Cast.id(self, name: Str) -> Text { @ids.get(name) else "unknown" }
fn Cast.hand(self, from: Str, to: Str) -> Reply { hand_over(@olga, @id(from), @id(to)) }

fn Cast.has(self, teacher: Str, path: Str, status: Str) -> Bool {
  shown = @olga.get(path)
  shown.text_at("teacher_id") == @id(teacher) and shown.text_at("status") == status
}

// Returns Bo's four projects and their histories, as he's sent them.
fn Cast.all_of_bos(self) -> List<Text> {
  list = @bo.get("/projects")
  expect list.int_at("items.size") == 4
  [list.body]
    + List.filled_by(4, i => @bo.get("/projects/{list.text_at("items.{i}.id")}/history").body)
}

fn moved_paths(reply: Reply) -> List<Text> {
  expect reply.status() == 200
  json.decode<Moved>(reply.body).moved.map(id => "/projects/{id}")
}

fn Cast.hand_anns_to_bo(self) {
  _ = upload(@ann, @mice, "A")
  _ = decide(@rae, @mice, "animal_care", "approve", "A")
  _ = new_project(@bo, [], title: "Beans")
  fish = new_project(@ann, ["animals"], title: "Fish")
  _ = upload(@ann, fish, "A")
  _ = upload(@bo, new_project(@bo, ["animals"], title: "Ants"), "A")
  first_three = @ann.get("{@mice}/history").json_at("items")
  wait(5s)

  since = checkpoint()
  expect moved_paths(@hand("ann", "bo")) == [@mice, fish]
  expect @has("bo", @mice, "cleared") and @has("bo", fish, "in_review")
  expect titles(@bo, "/projects") == ["Mice", "Beans", "Fish", "Ants"]
  expect titles(@rae, "/boards/animal_care/queue") == ["Fish", "Ants"]
  expect @bo.get("{@mice}/history?limit=3").json_at("items") == first_three
  wait(5s)
  expect count_mails(since) == 0
}

fn Cast.leave_ann_nothing(self) {
  entries = @bo.get("{@mice}/history")
  expect ["kind", "by_id", "by", "from_id", "to_id", "sha256", "status"].map(
    name => entries.text_at("items.3.{name}")
  )
    == [
      "handed_over",
      @id("olga"),
      "olga@example.com",
      @id("ann"),
      @id("bo"),
      hash_of("A"),
      "cleared",
    ]
  expect entries.json_at("items.3.hazards") == `["animals"]`

  expect titles(@ann, "/projects").is_empty()
  for path in [@mice, "{@mice}/history", url_of(@mice, "A")] {
    expect @ann.get(path).status() == 404
  }

  expect upload(@ann, @mice, "B").status() == 404
  expect moved_paths(@hand("ann", "bo")).is_empty()
  expect count_entries(@olga, @mice) == 4
}

fn Cast.revise_as_bo(self) {
  since = checkpoint()
  expect upload(@bo, @mice, "B").text_at("status") == "in_review"
  wait(5s)
  expect ["bo", "rae", "rob", "ann"].map(name => mails_to(name, since).size) == [1, 1, 1, 0]

  kill()
  start([])
  expect @has("bo", @mice, "in_review") and count_entries(@olga, @mice) == 5
  for file in ["A", "B"] { expect @bo.get(url_of(@mice, file)).body == pdf(file) }
}

fn Cast.hand_to_reviewer(self, frogs: Str) {
  _ = upload(@cy, frogs, "A")
  _ = decide(@rae, frogs, "animal_care", "approve", "A")
  expect set_disabled(@olga, @id("cy"), true).status() == 200
  expect moved_paths(@hand("cy", "rae")) == [frogs]
  expect @has("rae", frogs, "cleared")

  own = decide(@rae, frogs, "animal_care", "send_back", "A")
  expect own.status() == 403 and own.text_at("error") == "own_project"
  expect decide(@rob, frogs, "animal_care", "send_back", "A").status() == 200
  expect @has("rae", frogs, "sent_back")
}

fn Cast.refuse_bad_requests(self) {
  before = @all_of_bos()
  expect hand_over(@bo, @id("bo"), @id("ann")).status() == 403
  expect @hand("nobody", "ann").status() == 404
  for to in ["nobody", "cy", "bo"] {
    refused = @hand("bo", to)
    expect refused.status() == 400 and refused.text_at("error") == "bad_teacher"
  }

  expect @all_of_bos() == before
}

fn Cast.reach_the_limit(self, frogs: Str) {
  for _ in 0..999 { expect register(@di, []).status() == 201 }
  before = @all_of_bos()
  expect @hand("bo", "di").status() == 409
  expect @all_of_bos() == before
  expect moved_paths(@hand("rae", "di")) == [frogs]
  expect @has("di", frogs, "sent_back")
  expect register(@di, []).status() == 409
}

test "the organizer hands projects from teacher to teacher" {
  set_time_limit(120s)
  with_server(() => {
    (olga, ann, bo, cy, di) = (organizer(), join("ann"), join("bo"), join("cy"), join("di"))
    (rae, rob) = (reviewer("rae", "animal_care"), reviewer("rob", "animal_care"))
    ids = Map.of([olga, ann, bo, cy, di, rae], person => (person.name, id_of(person)))
    cast = Cast {
      olga,
      ann,
      bo,
      cy,
      di,
      rae,
      rob,
      ids,
      mice: new_project(ann, ["animals"], title: "Mice"),
    }

    cast.hand_anns_to_bo()
    cast.leave_ann_nothing()
    cast.revise_as_bo()

    frogs = new_project(cy, ["animals"], title: "Frogs")
    cast.hand_to_reviewer(frogs)
    cast.refuse_bad_requests()
    cast.reach_the_limit(frogs)
  })
}
