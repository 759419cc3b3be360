// Runs the largest inputs through the built server, with real sockets and files.
import exec
import settings
import unix
import web
import ./built {
  Project, decide, download, history, join, largest_protocol, largest_registration, log_in,
  most_projects, project_of, read_all, seat, start, upload,
}

const most_changes = 3_000

fn pdf(size: Int) -> Text { "%PDF-1.7\n".pad_end(size) }

fn check_changes_are_used_up(teacher: web.Client, id: Str) {
  request = web.Request { method: "PUT", body: :json(`{"hazards":["people"]}`) }
  if teacher.send("/projects/{id}/hazards", request).status() != 409 {
    panic("a teacher can go on having the reviewers mailed")
  }
}

fn main() {
  url = settings.url("URL") else panic("URL isn't set")
  var server = start()
  olga = log_in(url, "olga@example.com")
  (rae_id, rae) = join(url, olga, "rae@example.com")
  seat(olga, "animal_care", rae_id)

  new = largest_registration(["animals"])
  var ids = List<Text>()
  for _ in 0..most_projects {
    added = olga.post_json<Project>("/projects", new).id
    if upload(olga, added, pdf(100)) != 200 { panic("a small protocol was refused") }
    ids.push(added)
  }

  if olga.send("/projects", web.Request { method: "POST", body: :json(new) }).status() != 409 {
    panic("a project over the quota wasn't refused")
  }

  queue = read_all<Project>(rae, "/boards/animal_care/queue")
  if queue.size != most_projects { panic("the queue isn't whole") }

  // On the busiest day that's allowed, a teacher also revises every one of them.
  id = ids.pop() else panic("there are no projects")
  for other in ids {
    if upload(olga, other, pdf(101)) != 200 { panic("a revision was refused") }
  }

  largest = pdf(largest_protocol)
  if upload(olga, id, largest) != 200 { panic("the largest protocol was refused") }
  if upload(olga, id, pdf(largest_protocol + 1)) != 413 { panic("a larger one wasn't refused") }

  check_changes_are_used_up(olga, id)
  if upload(olga, id, largest) != 200 { panic("sending the same file again counted as a change") }

  // A reviewer's busiest day makes the longest and largest history.
  (project, comment) = (project_of(olga, id), "🐁".repeat(4_000))
  for _ in 0..most_changes {
    if decide(rae, project, "animal_care", "approve", comment) != (200, none) {
      panic("an approval was refused")
    }
  }

  // The approval, its file and its history are really on the disk.
  _ = exec.stop(server, :kill, 0s)
  server = start()
  check_changes_are_used_up(olga, id)
  cleared = read_all<Project>(olga, "/projects", status: "cleared")
  if cleared.size != 1 or cleared[0].id != id { panic("the approval is lost") }

  numbers = history(rae, id).map(entry => entry.number)
  if numbers != List.filled_by(3 + most_changes, i => i + 1) {
    panic("the history isn't whole and in order")
  }

  if download(rae, id, project.sha256()) != largest.bytes { panic("the protocol is damaged") }

  // On Windows, :term is a kill.
  stopped = exec.stop(server, :term, 10s)
  if stopped is not :exited(0) and Process.system() is not :windows {
    panic("the server didn't stop cleanly")
  }
}
