// Starts the built server on data that was saved while an old teacher could still review her
// project, and no organizer could be disabled.
//
// That release wrote old-handovers/. It was started with Olga's address, and then with Pia's. Rae,
// who sits on the animal-care board, registered "Fish" and "Ants", each with the PDF "A". They were
// handed to Bo, and she then approved "Ants".
import exec
import settings
import web
import ./built { Person, Project, decide, log_in, read_all, start, unpack }

const old_data = embed "old-handovers/"

fn main() {
  url = settings.url("URL") else panic("URL isn't set")
  unpack(old_data)
  var server = start("pia@example.com")
  (pia, rae) = (log_in(url, "pia@example.com"), log_in(url, "rae@example.com"))
  [fish, ants] = read_all<Project>(pia, "/projects") else panic("a project is lost")
  if ants.status != "cleared" { panic("a decision that was already given doesn't count") }

  if decide(rae, fish, "animal_care", "approve") != (403, "own_project") {
    panic("an old teacher decided on her own project")
  }

  olga = read_all<Person>(pia, "/people").first_where(it => it.name == "olga@example.com")
    else panic("the former organizer is lost")
  disabling = web.Request { method: "PATCH", body: :json(`{"disabled":true}`) }
  if pia.send("/people/{olga.id}", disabling).status() != 200 {
    panic("the former organizer can't be disabled")
  }

  _ = exec.stop(server, :term, 10s)
}
