// Starts the built server on data that was saved before projects had histories.
//
// That release wrote old-data/. Olga has two projects there, each with the PDF "A". Rae approved
// "Mice". She sent "Fish" back, and Olga then unticked its flag.
import exec
import settings
import web
import ./built {
  Entry, Project, download, hand_over, history, invite, log_in, project_of, read_all, start, unpack,
  upload,
}

const old_data = embed "old-data/"

fn pdf(text: Str) -> Text { "%PDF-1.7\n{text}\n%%EOF\n" }

fn main() {
  url = settings.url("URL") else panic("URL isn't set")
  unpack(old_data)
  var server = start()
  olga = log_in(url, "olga@example.com")
  [mice, fish] = read_all<Project>(olga, "/projects") else panic("a project is lost")
  if mice.status != "cleared" or fish.status != "cleared" { panic("a status has changed") }
  if fish.dropped_objections != ["animal_care"] { panic("an old objection isn't shown") }
  if not history(olga, mice.id).is_empty() { panic("an old project has a history") }

  if upload(olga, mice.id, pdf("B")) != 200 { panic("a revision was refused") }
  _ = olga.request("/projects/{fish.id}", web.Request { method: "DELETE" })
  _ = exec.stop(server, :kill, 0s)
  server = start()

  revised = project_of(olga, mice.id)
  if history(olga, mice.id) != [Entry { number: 1, kind: "uploaded", sha256: revised.sha256() }] {
    panic("the history doesn't begin with the revision")
  }

  withdrawal = Entry { number: 1, kind: "withdrawn", sha256: fish.sha256() }
  if history(olga, fish.id) != [withdrawal] {
    panic("the history doesn't begin with the withdrawal")
  }

  for (project, text) in [(mice, "A"), (fish, "A"), (revised, "B")] {
    if download(olga, project.id, project.sha256()) != pdf(text).bytes {
      panic("a file is damaged")
    }
  }

  bo_id = invite(olga, "bo@example.com")
  if hand_over(olga, mice.teacher_id, bo_id) != [mice.id] { panic("an old project didn't move") }

  _ = exec.stop(server, :term, 10s)
}
