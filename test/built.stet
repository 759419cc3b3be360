// Steps that the scripts share, which run the built server.
import exec
import io
import json { Json }
import settings
import system
import tasks
import web

data Login is Json { name: Text, password: Text }
data Joined is Json { token: Text }
data Person is Json { id: Text }
data Moved is Json { moved: List<Text> }

const password = "a long password"

// Starts the server, and waits until it says that it's ready.
pub fn start(organizer: system.Setting = "olga@example.com") -> exec.Child {
  program = settings.program("PROGRAM") else panic("PROGRAM isn't set")
  options = exec.Start {
    output: :pipe,
    error: :file("server.log", :append),
    overrides: exec.any_environment(),
    settings: [
      exec.EnvVar { name: "SMTP", value: "log" },
      exec.EnvVar { name: "MAIL_FROM", value: "fair@example.com" },
      exec.EnvVar { name: "ORGANIZER_EMAIL", value: organizer },
      exec.EnvVar { name: "ORGANIZER_PASSWORD", value: "a long password" },
    ],
  }

  :started(server) = exec.start(program, options) else panic("the server didn't start")
  if Exec.stream(server, :output)?.next() is none { panic("the server didn't start") }
  server
}

pub fn log_in(url: Url, name: Str) -> web.Client {
  api = web.Client { site: web.site(url) }
  token = api.post_json<Joined>("/login", json.encode(Login { name, password })).token
  web.Client { ..api, auth: web.bearer_from_secret(token, url) }
}

// With SMTP=log, each invitation is in the log, and its code is two lines below its first. This
// waits for the one after the first `earlier`.
fn invitation_code(earlier: Int) -> Text {
  for _ in 0..300 {
    log = io.read_text("server.log")
    if log.split_text("Use this code").get(earlier + 1)?.lines().get(2)?.words().last()
          is some(code)
        and code.size >= 32 {
      return code
    }

    _ = tasks.sleep(100ms)
  }

  panic("no invitation was mailed")
}

pub fn invite(olga: web.Client, name: Str) -> Text {
  olga.post_json<Person>("/people", json.object().put("name", name).finish()).id
}

// Invites someone, who chooses a password and logs in. Returns their id and their client.
pub fn join(url: Url, olga: web.Client, name: Str) -> (Text, web.Client) {
  earlier = io.read_text("server.log").count("Use this code")
  id = invite(olga, name)
  chosen = json.object().put("code", invitation_code(earlier)).put("password", password).finish()
  _ = web.Client { site: web.site(url) }.post("/password", :json(chosen))
  (id, log_in(url, name))
}

pub fn hand_over(olga: web.Client, from_id: Str, to_id: Str) -> List<Text> {
  olga.post_json<Moved>("/people/{from_id}/handover", json.object().put("to", to_id).finish()).moved
}

pub fn upload(teacher: web.Client, id: Str, file: Str) -> u16? {
  request = web.Request { method: "PUT", body: :bytes("application/pdf", file) }
  teacher.send("/projects/{id}/protocol", request).status()
}
