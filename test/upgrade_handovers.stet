// Starts the built server on data that was saved while an old teacher could still review her
// project, and no organizer could be disabled.
//
// That release wrote old-handovers/. It was started with Olga's address, and then with Pia's. Rae,
// who sits on the animal-care board, registered "Fish" and "Ants", each with the PDF "A". They were
// handed to Bo, and she then approved "Ants".
import exec
import io
import json { Json }
import settings
import web
import ./built { log_in, start }

data Protocol is Json { sha256: Text }
data Project is Json { id: Text, status: Text, protocol: Protocol }
data Person is Json { id: Text, name: Text }
data Projects is Json { items: List<Project> }
data People is Json { items: List<Person> }
data Refusal is Json { error: Text }

const old_data = embed "old-handovers/"

fn main() {
  url = settings.url("URL") else panic("URL isn't set")
  io.make_folders("data/blobs")
  io.make_folders("data/store")
  for (name, contents) in old_data {
    io.save(Path.inside("data", name) else panic("it isn't a path"), contents)
  }

  var server = start("pia@example.com")
  (pia, rae) = (log_in(url, "pia@example.com"), log_in(url, "rae@example.com"))
  [fish, ants] = pia.get_json<Projects>("/projects").items else panic("a project is lost")
  if ants.status != "cleared" { panic("a decision that was already given doesn't count") }

  approval = json.object().put("verdict", "approve").put("sha256", fish.protocol.sha256).finish()
  reply = rae.send("/projects/{fish.id}/decisions/animal_care", web.Request {
    method: "PUT",
    body: :json(approval),
  })

  :response(response) = reply else panic("the server didn't answer")
  if response.status != 403 or json.decode<Refusal>(response.body).error != "own_project" {
    panic("an old teacher decided on her own project")
  }

  olga = pia.get_json<People>("/people").items.first_where(it => it.name == "olga@example.com")
    else panic("the former organizer is lost")
  disabling = web.Request { method: "PATCH", body: :json(`{"disabled":true}`) }
  if pia.send("/people/{olga.id}", disabling).status() != 200 {
    panic("the former organizer can't be disabled")
  }

  _ = exec.stop(server, :term, 10s)
}
