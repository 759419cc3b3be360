// Steps that the scripts share, which run the built server.
import exec
import json { Json }
import settings
import web

data Login is Json { name: Text, password: Text }
data Joined is Json { token: Text }

pub const password = "a long password"

// Starts the server, and waits until it says that it's ready.
pub fn start() -> exec.Child {
  program = settings.program("PROGRAM") else panic("PROGRAM isn't set")
  options = exec.Start {
    output: :pipe,
    error: :file("server.log", :append),
    overrides: exec.any_environment(),
    settings: [
      exec.EnvVar { name: "SMTP", value: "log" },
      exec.EnvVar { name: "MAIL_FROM", value: "fair@example.com" },
      exec.EnvVar { name: "ORGANIZER_EMAIL", value: "olga@example.com" },
      exec.EnvVar { name: "ORGANIZER_PASSWORD", value: "a long password" },
    ],
  }

  :started(server) = exec.start(program, options) else panic("the server didn't start")
  if Exec.stream(server, :output)?.next() is none { panic("the server didn't start") }
  server
}

pub fn log_in(url: Url, name: Str) -> web.Client {
  api = web.Client { site: web.site(url) }
  token = api.post_json<Joined>("/login", json.encode(Login { name, password })).token
  web.Client { ..api, auth: web.bearer_from_secret(token, url) }
}

pub fn upload(teacher: web.Client, id: Str, file: Str) -> u16? {
  request = web.Request { method: "PUT", body: :bytes("application/pdf", file) }
  teacher.send("/projects/{id}/protocol", request).status()
}
