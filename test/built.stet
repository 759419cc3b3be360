// Steps that the scripts share, which run the built server.
import exec
import io
import json { Json }
import settings
import system
import tasks
import web

data Login is Json { name: Text, password: Text }
data Joined is Json { token: Text }
data Outcome is Json { error: Text? }
data Moved is Json { moved: List<Text> }

data Page<T> { items: List<T>, next: Text? }
Page<T: Json> is Json

pub data Person is Json { id: Text, name: Text }
pub data Protocol is Json { sha256: Text }

pub data Project is Json {
  id: Text,
  teacher_id: Text,
  status: Text,
  protocol: Protocol?,
  dropped_objections: List<Text>,
}

pub fn Project.sha256(self) -> Text { @protocol?.sha256 else panic("it has no protocol") }

pub data Entry is Json { number: Int, kind: Text, sha256: Text? }

pub const largest_protocol = 25 << 20
pub const most_projects = 1_000

const password = "a long password"

// Puts files that an earlier release saved where the server will open them.
pub fn unpack(old_data: [(Str, [u8])]) {
  io.make_folders("data")
  for (name, contents) in old_data {
    if name.cut_last('/') is (folder, some(_)) { io.make_folders(in_data(folder)) }
    io.save(in_data(name), contents)
  }
}

fn in_data(name: Str) -> Path { Path.inside("data", name) else panic("it isn't a path") }

// Starts the server, and waits until it says that it's ready.
pub fn start(organizer: system.Setting = "olga@example.com") -> exec.Child {
  program = settings.program("PROGRAM") else panic("PROGRAM isn't set")
  options = exec.Start {
    output: :pipe,
    error: :file("server.log", :append),
    overrides: exec.any_environment(),
    settings: [
      exec.EnvVar { name: "SMTP", value: "log" },
      exec.EnvVar { name: "MAIL_FROM", value: "fair@example.com" },
      exec.EnvVar { name: "ORGANIZER_EMAIL", value: organizer },
      exec.EnvVar { name: "ORGANIZER_PASSWORD", value: "a long password" },
    ],
  }

  :started(server) = exec.start(program, options) else panic("the server didn't start")
  if Exec.stream(server, :output)?.next() is none { panic("the server didn't start") }
  server
}

pub fn log_in(url: Url, name: Str) -> web.Client {
  api = web.Client { site: web.site(url) }
  token = api.post_json<Joined>("/login", json.encode(Login { name, password })).token
  web.Client { ..api, auth: web.bearer_from_secret(token, url) }
}

// With SMTP=log, each invitation is in the log, and its code is two lines below its first. This
// waits for the one after the first `earlier`.
fn invitation_code(earlier: Int) -> Text {
  for _ in 0..300 {
    log = io.read_text("server.log")
    if log.split_text("Use this code").get(earlier + 1)?.lines().get(2)?.words().last()
          is some(code)
        and code.size >= 32 {
      return code
    }

    _ = tasks.sleep(100ms)
  }

  panic("no invitation was mailed")
}

// Waits until at least `count` of the mails in the log have these words.
pub fn wait_for_mails(words: Str, count: Int) {
  for _ in 0..120 {
    if io.read_text("server.log").count(words) >= count { return }
    _ = tasks.sleep(1s)
  }

  panic("a notice wasn't mailed")
}

pub fn invite(olga: web.Client, name: Str) -> Text {
  olga.post_json<Person>("/people", json.object().put("name", name).finish()).id
}

// Invites someone, who chooses a password and logs in. Returns their id and their client.
pub fn join(url: Url, olga: web.Client, name: Str) -> (Text, web.Client) {
  earlier = io.read_text("server.log").count("Use this code")
  id = invite(olga, name)
  chosen = json.object().put("code", invitation_code(earlier)).put("password", password).finish()
  _ = web.Client { site: web.site(url) }.post("/password", :json(chosen))
  (id, log_in(url, name))
}

pub fn hand_over(olga: web.Client, from_id: Str, to_id: Str) -> List<Text> {
  olga.post_json<Moved>("/people/{from_id}/handover", json.object().put("to", to_id).finish()).moved
}

pub fn seat(olga: web.Client, board: Str, id: Str) {
  _ = olga.request("/boards/{board}/reviewers/{id}", web.Request { method: "PUT" })
}

// The body of a registration that has the longest title and the longest student's name.
pub fn largest_registration(hazards: [Text]) -> Text {
  name = "🐁".repeat(200)
  json.object().put("title", name).put("student", name).put("hazards", hazards).finish()
}

pub fn upload(teacher: web.Client, id: Str, file: Str) -> u16? {
  request = web.Request { method: "PUT", body: :bytes("application/pdf", file) }
  teacher.send("/projects/{id}/protocol", request).status()
}

pub fn download(person: web.Client, id: Str, sha256: Str) -> List<u8> {
  person.request("/projects/{id}/protocol/{sha256}", web.Request {
    max_body: largest_protocol,
  }).body
}

// Decides on the project's current file. Returns the reply's status, and any refusal's code.
pub fn decide(
  reviewer: web.Client,
  project: Project,
  board: Str,
  verdict: Str,
  comment: Str = "",
) -> (u16, Text?) {
  body = json.object()
    .put("verdict", verdict)
    .put("sha256", project.sha256())
    .put("comment", comment)
    .finish()
  reply = reviewer.send("/projects/{project.id}/decisions/{board}", web.Request {
    method: "PUT",
    body: :json(body),
  })

  :response(response) = reply else panic("the server didn't answer")
  (response.status, json.decode<Outcome>(response.body).error)
}

pub fn project_of(person: web.Client, id: Str) -> Project {
  person.get_json<Project>("/projects/{id}")
}

// Follows a list to its end, in the largest pages. An empty `status` filters nothing.
pub fn read_all<T: Json + Copy + Owned>(
  person: web.Client,
  list: Url,
  status: Str = "",
) -> List<T> {
  var items = List<T>(), from = ""
  loop {
    page = person.get_json<Page<T>>("{list}?limit=200&from={from}&status={status}")
    items.extend(page.items)
    from = page.next else return items
  }
}

pub fn history(person: web.Client, id: Str) -> List<Entry> {
  read_all<Entry>(person, "/projects/{id}/history")
}
