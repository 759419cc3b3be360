// Runs the largest handover through the built server. It has a teacher's most projects, each with
// the longest names, and the longest comment from every board. Each is sent back, so each is
// mailed.
import exec
import io
import json { Json }
import settings
import tasks
import web
import ./built { hand_over, invite, join, log_in, start, upload }

data Protocol is Json { sha256: Text }
data Project is Json { id: Text, teacher_id: Text, status: Text, protocol: Protocol? }
data Entry is Json { kind: Text }
data History is Json { items: List<Entry> }

const most_projects = 1_000
const boards: List<Text> = ["human_subjects", "animal_care", "scientific_review"]

fn add_largest_project(teacher: web.Client, reviewer: web.Client) -> Text {
  name = "🐁".repeat(200)
  new = json.object()
    .put("title", name)
    .put("student", name)
    .put("hazards", ["people", "animals", "microbes"])
  id = teacher.post_json<Project>("/projects", new.finish()).id
  if upload(teacher, id, "%PDF-1.7\n") != 200 { panic("a protocol was refused") }

  sha256 =
    teacher.get_json<Project>("/projects/{id}").protocol?.sha256 else panic("it has no protocol")
  send_back = json.object()
    .put("verdict", "send_back")
    .put("sha256", sha256)
    .put("comment", "🐁".repeat(4_000))
    .finish()
  for board in boards {
    _ = reviewer.request("/projects/{id}/decisions/{board}", web.Request {
      method: "PUT",
      body: :json(send_back),
    })
  }

  id
}

// With SMTP=log, each notice is in the log. The kill may have had one sent twice.
fn wait_for_notices() {
  for _ in 0..120 {
    if io.read_text("server.log").count("was handed to you") >= most_projects { return }
    _ = tasks.sleep(1s)
  }

  panic("the new teacher wasn't told of every project")
}

fn main() {
  url = settings.url("URL") else panic("URL isn't set")
  var server = start()
  olga = log_in(url, "olga@example.com")
  (ann_id, ann) = join(url, olga, "ann@example.com")
  (rae_id, rae) = join(url, olga, "rae@example.com")
  for board in boards {
    _ = olga.request("/boards/{board}/reviewers/{rae_id}", web.Request { method: "PUT" })
  }

  var ids = List<Text>()
  for _ in 0..most_projects { ids.push(add_largest_project(ann, rae)) }

  bo_id = invite(olga, "bo@example.com")
  if hand_over(olga, ann_id, bo_id) != ids { panic("the projects didn't all move, oldest first") }

  _ = exec.stop(server, :kill, 0s)
  server = start()
  for id in ids {
    project = olga.get_json<Project>("/projects/{id}")
    if project.teacher_id != bo_id or project.status != "sent_back" {
      panic("a project isn't as it was handed over")
    }

    entries = olga.get_json<History>("/projects/{id}/history").items
    if entries.size != 6 or entries[5].kind != "handed_over" { panic("a handover's entry is lost") }
  }

  wait_for_notices()
  _ = exec.stop(server, :term, 10s)
}
