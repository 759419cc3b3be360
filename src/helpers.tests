// Steps that the scenes share. A scene runs the real server on a simulated network, disk and clock.
import codec
import json { Json }
import sha256
import server/scenarios {
  Checkpoint, Reply, TestClient, anonymous, as_user, becomes_true, checkpoint, last_as_reply,
  mail_relay_address, main_host, read_file_bytes, remove_file, start, write_file,
}
import ./main

pub fn with_server(scene: fn()) {
  settings: List<Text> = [
    "SMTP={mail_relay_address("smtp")}",
    "MAIL_FROM=fair@example.com",
    "ORGANIZER_EMAIL={address_of("olga")}",
    "ORGANIZER_PASSWORD=olga password",
  ]

  scenarios.run(main.main, settings: settings, scene)
}

// Starts the server again, with this person's address in ORGANIZER_EMAIL.
pub fn restart_with(name: Str) {
  start(["ORGANIZER_EMAIL={address_of(name)}", "ORGANIZER_PASSWORD={name} password"])
}

// ## Mail

pub fn address_of(name: Str) -> Text { "{name}@example.com" }

// Returns the mails that this person has been sent since the checkpoint, oldest first.
pub fn mails_to(name: Str, since: Checkpoint) -> List<Reply> {
  since.outgoing_calls("MAIL {address_of(name)}").map(call => last_as_reply([call]))
}

pub fn last_mail_to(name: Str, since: Checkpoint) -> Reply {
  mails_to(name, since).last() else panic("there's no such mail")
}

// Counts everyone's mails.
pub fn count_mails(since: Checkpoint) -> Int { since.outgoing_calls("MAIL").size }

// Takes the step, and returns the code that it has mailed to this person.
pub fn mailed_code(name: Str, step: fn()) -> Text {
  since = checkpoint()
  step()
  expect becomes_true(20s, () => not mails_to(name, since).is_empty())
  last_mail_to(name, since).body.words().last() else panic("the mail is empty")
}

// ## People

pub fn try_log_in(name: Str) -> Reply {
  anonymous().post("/login", "name={address_of(name)}&password={name}+password", :form)
}

pub fn log_in(name: Str) -> TestClient { as_user(name).with_login(try_log_in(name)) }
pub fn organizer() -> TestClient { log_in("olga") }

pub fn use_code(name: Str, code: Str) -> Reply {
  anonymous().post("/password", "code={code}&password={name}+password", :form)
}

pub fn send_invitation(by: TestClient, name: Str) -> Reply {
  by.post("/people", json.object().put("name", address_of(name)).finish())
}

// Has the organizer invite someone, who chooses a password and logs in.
pub fn join(name: Str) -> TestClient {
  code = mailed_code(name, () => { expect send_invitation(organizer(), name).status() == 201 })
  expect use_code(name, code).status() == 204
  log_in(name)
}

pub fn id_of(person: TestClient) -> Text { try_log_in(person.name).text_at("id") }

pub fn set_disabled(by: TestClient, id: Str, disabled: Bool) -> Reply {
  by.patch("/people/{id}", json.object().put("disabled", disabled).finish())
}

pub fn seat(by: TestClient, board: Str, id: Str) -> Reply {
  by.put("/boards/{board}/reviewers/{id}", "")
}

pub fn unseat(by: TestClient, board: Str, id: Str) -> Reply {
  by.delete("/boards/{board}/reviewers/{id}")
}

// Invites someone, and seats them on a board.
pub fn reviewer(name: Str, board: Str) -> TestClient {
  person = join(name)
  expect seat(organizer(), board, id_of(person)).status() == 204
  person
}

// ## Projects

pub fn register(
  teacher: TestClient,
  hazards: [Str],
  title: Str? = none,
  student: Str? = none,
) -> Reply {
  body = json.object()
    .put("title", title else "Mazes by {teacher.name}")
    .put("student", student else "Pupil of {teacher.name}")
    .put("hazards", hazards.map(hazard => Text(hazard)))

  teacher.post("/projects", body.finish())
}

// Registers a project, and returns its path.
pub fn new_project(
  teacher: TestClient,
  hazards: [Str],
  title: Str? = none,
  student: Str? = none,
) -> Text {
  "/projects/{register(teacher, hazards, title, student).text_at("id")}"
}

pub fn set_flags(teacher: TestClient, path: Str, hazards: [Str]) -> Reply {
  body = json.object().put("hazards", hazards.map(hazard => Text(hazard)))
  teacher.put("{path}/hazards", body.finish())
}

// Decides on the PDF that holds this text.
pub fn decide(
  person: TestClient,
  path: Str,
  board: Str,
  verdict: Str,
  text: Str,
  comment: Str = "",
) -> Reply {
  body = json.object().put("verdict", verdict).put("sha256", hash_of(text)).put("comment", comment)
  person.put("{path}/decisions/{board}", body.finish())
}

pub fn hand_over(by: TestClient, from_id: Str, to_id: Str) -> Reply {
  by.post("/people/{from_id}/handover", json.object().put("to", to_id).finish())
}

// ## Lists

data Page<T> { items: List<T>, next: Text? }
Page<T: Json> is Json

// Follows a list to its end, and returns each page's items.
pub fn read_pages<T: Json + Copy + Owned>(
  client: TestClient,
  list: Str,
  query: Str = "",
) -> List<List<T>> {
  var pages = List<List<T>>(), from = ""
  loop {
    page = json.decode<Page<T>>(client.get("{list}?from={from}&{query}").body)
    pages.push(page.items)
    from = page.next else return pages
  }
}

pub fn read_all<T: Json + Copy + Owned>(client: TestClient, list: Str, query: Str = "") -> List<T> {
  read_pages<T>(client, list, query).flat_map(items => items)
}

// A project in a list or a queue.
pub data Listed is Json { id: Text, title: Text }

pub fn Listed.path(self) -> Text { "/projects/{@id}" }

pub fn titles(client: TestClient, list: Str, query: Str = "") -> List<Text> {
  read_all<Listed>(client, list, query).map(project => project.title)
}

pub fn count_entries(client: TestClient, path: Str) -> Int {
  read_all<json.RawJson>(client, "{path}/history").size
}

// ## Files

pub fn pdf(text: Str) -> Text { "%PDF-1.7\n{text}\n%%EOF\n" }
pub fn hash_of(text: Str) -> Text { codec.hex(sha256.sha256(pdf(text))) }
pub fn url_of(path: Str, file: Str) -> Text { "{path}/protocol/{hash_of(file)}" }

// Uploads a PDF that holds this text.
pub fn upload(teacher: TestClient, path: Str, text: Str) -> Reply {
  teacher.call_with_bytes("PUT", "{path}/protocol", pdf(text))
}

pub type Damage = cut_short | missing | altered

// Returns the path of each whole stored copy of the PDF that holds this text.
pub fn stored_copies(text: Str) -> List<Text> {
  main_host().edit_disk(disk => disk.files.filter_map((path, contents) => {
    if path.starts_with("data/blobs/") and contents.starts_with(pdf(text)) {
      some(Text(path))
    } else {
      none
    }
  }))
}

pub fn damage(text: Str, how: Damage) {
  for path in stored_copies(text) {
    var stored = read_file_bytes(path) else panic("it was just found")
    match how {
      :cut_short => write_file(path, stored[..12])
      :missing => remove_file(path)
      :altered => {
        stored[0] += 1
        write_file(path, stored)
      }
    }
  }
}
