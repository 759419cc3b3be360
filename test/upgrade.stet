// Starts the built server on data that was saved before projects had histories.
//
// That release wrote old-data/. Olga has two projects there, each with the PDF "A". Rae approved
// "Mice". She sent "Fish" back, and Olga then unticked its flag.
import exec
import io
import json { Json }
import settings
import web
import ./built { hand_over, invite, log_in, start, upload }

data Protocol is Json { sha256: Text }

data Project is Json {
  id: Text,
  teacher_id: Text,
  status: Text,
  protocol: Protocol,
  dropped_objections: List<Text>,
}

data Page is Json { items: List<Project> }
data Entry is Json { number: Int, kind: Text, sha256: Text }
data History is Json { items: List<Entry> }

const old_data = embed "old-data/"

fn pdf(text: Str) -> Text { "%PDF-1.7\n{text}\n%%EOF\n" }

fn history(person: web.Client, id: Str) -> List<Entry> {
  person.get_json<History>("/projects/{id}/history").items
}

fn main() {
  url = settings.url("URL") else panic("URL isn't set")
  io.make_folders("data/blobs")
  for (name, contents) in old_data {
    io.save(Path.inside("data", name) else panic("it isn't a path"), contents)
  }

  var server = start()
  olga = log_in(url, "olga@example.com")
  [mice, fish] = olga.get_json<Page>("/projects").items else panic("a project is lost")
  if mice.status != "cleared" or fish.status != "cleared" { panic("a status has changed") }
  if fish.dropped_objections != ["animal_care"] { panic("an old objection isn't shown") }
  if not history(olga, mice.id).is_empty() { panic("an old project has a history") }

  if upload(olga, mice.id, pdf("B")) != 200 { panic("a revision was refused") }
  _ = olga.request("/projects/{fish.id}", web.Request { method: "DELETE" })
  _ = exec.stop(server, :kill, 0s)
  server = start()

  revised = olga.get_json<Project>("/projects/{mice.id}").protocol
  if history(olga, mice.id) != [Entry { number: 1, kind: "uploaded", sha256: revised.sha256 }] {
    panic("the history doesn't begin with the revision")
  }

  withdrawal = Entry { number: 1, kind: "withdrawn", sha256: fish.protocol.sha256 }
  if history(olga, fish.id) != [withdrawal] {
    panic("the history doesn't begin with the withdrawal")
  }

  for (id, protocol, text) in [
    (mice.id, mice.protocol, "A"),
    (fish.id, fish.protocol, "A"),
    (mice.id, revised, "B"),
  ] {
    download = olga.request("/projects/{id}/protocol/{protocol.sha256}", web.Request {})
    if download.body != pdf(text).bytes { panic("a file is damaged") }
  }

  bo_id = invite(olga, "bo@example.com")
  if hand_over(olga, mice.teacher_id, bo_id) != [mice.id] { panic("an old project didn't move") }

  _ = exec.stop(server, :term, 10s)
}
