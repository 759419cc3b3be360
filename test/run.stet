// Runs the largest inputs through the built server, with real sockets and files.
import exec
import json { Json }
import settings
import unix
import web
import ./built { join, log_in, start, upload }

data Protocol is Json { sha256: Text }
data Project is Json { id: Text, status: Text, protocol: Protocol? }
data Page is Json { items: List<Project>, next: Text? }
data Entry is Json { number: Int }
data History is Json { items: List<Entry>, next: Text? }

const largest_protocol = 25 << 20
const most_projects = 1_000
const most_changes = 3_000

fn seat_reviewer(url: Url, olga: web.Client) -> web.Client {
  (id, rae) = join(url, olga, "rae@example.com")
  _ = olga.request("/boards/animal_care/reviewers/{id}", web.Request { method: "PUT" })
  rae
}

fn pdf(size: Int) -> Text { "%PDF-1.7\n".pad_end(size) }

fn count_queue(reviewer: web.Client) -> Int {
  var count = 0, from = ""
  loop {
    page = reviewer.get_json<Page>("/boards/animal_care/queue?limit=200&from={from}")
    count += page.items.size
    from = page.next else return count
  }
}

fn count_entries(person: web.Client, id: Str) -> Int {
  var count = 0, from = ""
  loop {
    page = person.get_json<History>("/projects/{id}/history?limit=200&from={from}")
    for entry in page.items {
      count += 1
      if entry.number != count { panic("a history is out of order") }
    }

    from = page.next else return count
  }
}

fn check_changes_are_used_up(teacher: web.Client, id: Str) {
  request = web.Request { method: "PUT", body: :json(`{"hazards":["people"]}`) }
  if teacher.send("/projects/{id}/hazards", request).status() != 409 {
    panic("a teacher can go on having the reviewers mailed")
  }
}

fn main() {
  url = settings.url("URL") else panic("URL isn't set")
  var server = start()
  olga = log_in(url, "olga@example.com")
  rae = seat_reviewer(url, olga)

  name = "🐁".repeat(200)
  new = json.object().put("title", name).put("student", name).put("hazards", ["animals"]).finish()
  var ids = List<Text>()
  for _ in 0..most_projects {
    added = olga.post_json<Project>("/projects", new).id
    if upload(olga, added, pdf(100)) != 200 { panic("a small protocol was refused") }
    ids.push(added)
  }

  if olga.send("/projects", web.Request { method: "POST", body: :json(new) }).status() != 409 {
    panic("a project over the quota wasn't refused")
  }

  if count_queue(rae) != most_projects { panic("the queue isn't whole") }

  // On the busiest day that's allowed, a teacher also revises every one of them.
  id = ids.pop() else panic("there are no projects")
  for other in ids {
    if upload(olga, other, pdf(101)) != 200 { panic("a revision was refused") }
  }

  largest = pdf(largest_protocol)
  if upload(olga, id, largest) != 200 { panic("the largest protocol was refused") }
  if upload(olga, id, pdf(largest_protocol + 1)) != 413 { panic("a larger one wasn't refused") }

  check_changes_are_used_up(olga, id)
  if upload(olga, id, largest) != 200 { panic("sending the same file again counted as a change") }

  sha256 =
    olga.get_json<Project>("/projects/{id}").protocol?.sha256 else panic("it has no protocol")
  approval = json.object()
    .put("verdict", "approve")
    .put("sha256", sha256)
    .put("comment", "🐁".repeat(4_000))
    .finish()

  // A reviewer's busiest day makes the longest and largest history.
  for _ in 0..most_changes {
    _ = rae.request("/projects/{id}/decisions/animal_care", web.Request {
      method: "PUT",
      body: :json(approval),
    })
  }

  // The approval, its file and its history are really on the disk.
  _ = exec.stop(server, :kill, 0s)
  server = start()
  check_changes_are_used_up(olga, id)
  cleared = olga.get_json<Page>("/projects?status=cleared").items
  if cleared.size != 1 or cleared[0].id != id { panic("the approval is lost") }
  if count_entries(rae, id) != 3 + most_changes { panic("the history isn't whole") }

  download =
    rae.request("/projects/{id}/protocol/{sha256}", web.Request { max_body: largest_protocol })
  if download.body != largest.bytes { panic("the protocol is damaged") }

  // On Windows, :term is a kill.
  stopped = exec.stop(server, :term, 10s)
  if stopped is not :exited(0) and Process.system() is not :windows {
    panic("the server didn't stop cleanly")
  }
}
