// A fair that has been started with several organizers' addresses over time.
import json { Json }
import server/scenarios { TestClient, checkpoint, start, wait }
import ./helpers {
  address_of, decide, hand_over, id_of, join, log_in, mails_to, new_project, organizer, read_all,
  restart_with, reviewer, seat, send_invitation, set_disabled, set_flags, try_log_in, upload,
  url_of, with_server,
}

with scenarios

test "a successor shuts the former organizer out, until she enables her again" {
  with_server(() => {
    (olga, ann, bo, rae) = (organizer(), join("ann"), join("bo"), reviewer("rae", "animal_care"))
    mice = new_project(ann, ["animals"], title: "Mice")
    _ = upload(ann, mice, "A")

    restart_with("pia")
    pia = log_in("pia")
    (olga_id, pia_id) = (id_of(olga), id_of(pia))
    for by in [olga, pia] { expect set_disabled(by, pia_id, true).status() == 403 }
    expect olga.get(url_of(mice, "A")).status() == 200
    expect set_disabled(pia, olga_id, true).status() == 200
    expect olga.get(url_of(mice, "A")).status() == 401
    expect try_log_in("olga").status() == 403

    since = checkpoint()
    _ = decide(rae, mice, "animal_care", "send_back", "A")
    _ = set_flags(ann, mice, [])
    wait(5s)
    [dropped] = mails_to("pia", since) else panic("Pia is due one mail")
    expect dropped.header("subject") == "[cleared, after an objection was dropped] Mice"
    expect mails_to("olga", since).is_empty()

    restart_with("olga")
    expect try_log_in("olga").status() == 403
    restart_with("pia")
    expect set_disabled(pia, olga_id, false).status() == 200
    expect organizer().get("/people").status() == 200

    restart_with("bo")
    expect bo.get("/people").status() == 403
    expect set_disabled(pia, olga_id, true).status() == 403
    expect set_disabled(organizer(), pia_id, true).status() == 403
  })
}

data Account is Json { name: Text, is_organizer: Bool, invited: Bool, disabled: Bool }

test "the list of people marks both organizers, and the former one keeps her rights" {
  with_server(() => {
    (olga, ann, bo) = (organizer(), join("ann"), join("bo"))
    (_, rob) = (reviewer("rae", "animal_care"), reviewer("rob", "animal_care"))
    path = new_project(ann, [])
    expect send_invitation(olga, "cy").status() == 201
    expect set_disabled(olga, id_of(bo), true).status() == 200

    restart_with("pia")
    pia = log_in("pia")
    people = read_all<Account>(pia, "/people")
    expect people.filter(it => it.is_organizer).map(it => it.name)
      == ["olga", "pia"].map(address_of)
    expect people.filter(it => it.invited).map(it => it.name) == [address_of("cy")]
    expect people.filter(it => it.disabled).map(it => it.name) == [address_of("bo")]
    expect set_disabled(pia, "nobody", true).status() == 404

    expect seat(olga, "human_subjects", id_of(rob)).status() == 204
    expect hand_over(olga, id_of(ann), id_of(rob)).status() == 200
    expect rob.get(path).text_at("teacher_id") == id_of(rob)
  })
}

// Bo was invited as a teacher, and the others first came by ORGANIZER_EMAIL.
type Person = olga | pia | quin | bo

type Step =
  | restart(Person)
  | restart_in_capitals(Person)
  | restart_with_nobody
  | disable(by: Person, whom: Person)
  | enable(by: Person, whom: Person)

// `clients` and `ids` are by Person. `named` is whose address the server is running with.
data Office {
  clients: List<TestClient>,
  ids: List<Text>,
  named: Person?,
  disabled: Set<Person> = Set(),
}

// The status that someone should get from a route for organizers.
fn Office.status_for(self, person: Person) -> Int {
  if @disabled.has(person) { 401 } else if person is :bo { 403 } else { 200 }
}

fn Office.set(edit self, by: Person, whom: Person, disabled: Bool) {
  is_allowed = whom is :bo or (@named == by and whom != by)
  expected = if @status_for(by) == 200 and not is_allowed { 403 } else { @status_for(by) }
  expect set_disabled(@clients[Int(by)], @ids[Int(whom)], disabled).status() == expected
  if expected != 200 { return }
  if disabled {
    @disabled.add(whom)
  } else if @disabled.swap_remove(whom) {
    @clients[Int(whom)] = log_in(whom.name)
  }
}

fn Office.step(edit self, step: Step) {
  match step {
    :restart(person) => {
      restart_with(person.name)
      @named = person
    }
    :restart_in_capitals(person) => {
      restart_with(person.name.upper_ascii())
      @named = person
    }
    :restart_with_nobody => {
      start(["ORGANIZER_EMAIL="])
      @named = none
    }
    :disable(by, whom) => @set(by, whom, true)
    :enable(by, whom) => @set(by, whom, false)
  }
}

test "after any restarts, just the running organizer disables and enables the others" (
  steps: List<Step>,
) {
  set_time_limit(120s)
  with_server(() => {
    _ = join("bo")
    for name in ["pia", "quin"] { restart_with(name) }
    clients = Person.all.map(person => log_in(person.name))
    var office = Office { clients, ids: clients.map(id_of), named: :quin }
    for step in steps {
      office.step(step)
      for person in Person.all {
        expect office.clients[Int(person)].get("/people").status() == office.status_for(person)
      }
    }

    for person in Person.all {
      expect try_log_in(person.name).status() == if office.disabled.has(person) { 403 } else { 200 }
    }
  })
}
