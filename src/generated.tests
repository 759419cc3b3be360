// Generated runs of a whole fair, through the real routes. After each step, what everyone is
// shown, mailed and told live is compared with src/model.tests.
import json { Json }
import server/scenarios { OpenStream, Reply, TestClient, checkpoint, kill, start, wait }
import ./helpers {
  Damage, address_of, damage, decide, hand_over, hash_of, id_of, join, mails_to, organizer, pdf,
  read_all, register, seat, set_flags, stored_copies, unseat, upload, with_server,
}
import ./model { Edit, Project, Fair, Flag, Entry, Panel, Person, Plan, Vote }

with scenarios

// ## What the model says that a project looks like

data ShownFile { sha256: Text }
data ShownReview { board: Text, standing: Text }

data Shown is Json {
  id: Text,
  hazards: List<Text>,
  required_boards: List<Text>,
  protocol: ShownFile?,
  status: Text,
  reviews: List<ShownReview>,
  dropped_objections: List<Text>,
}

data ShownEntry is Json {
  number: Int,
  by_id: Text,
  by: Text,
  kind: Text,
  hazards: List<Text>,
  sha256: Text?,
  status: Text,
  board: Text?,
  verdict: Text?,
  from_id: Text?,
  to_id: Text?,
}

fn names_of(flags: Set<Flag>) -> List<Text> {
  Flag.all.filter(flag => flags.has(flag)).map(flag => Text(flag.name))
}

fn shown(project: Project) -> Shown {
  Shown {
    id: project.id,
    hazards: names_of(project.flags),
    required_boards: project.required().map(panel => Text(panel.name)),
    protocol: project.plan.map(plan => ShownFile { sha256: hash_of(plan.name) }),
    status: project.status(),
    reviews: project.required()
      .map(panel => ShownReview { board: panel.name, standing: project.standing(panel) }),
    dropped_objections: project.dropped().map(panel => Text(panel.name)),
  }
}

// The pages are so small that most lists need several.
fn read_list<T: Json + Copy + Owned>(client: TestClient, list: Str, filter: Str = "") -> List<T> {
  read_all<T>(client, list, "limit=2&{filter}")
}

// ## Taking a step on the server and in the model

// A run has three projects at a time. A slot keeps its project's id after it's withdrawn.
// `teacher` is who registers it.
table Slot | teacher: Person {
  first    | :ann
  second   | :ann
  third    | :bo
}

// Someone who's picked at random is nearly always refused, so most steps are taken by the project's
// teacher or by one of the board's reviewers, and only the `try_` ones by anyone at all.
type Action =
  | toggle_flag(Flag)
  | revise(Plan)
  | approve(Panel, u8)
  | send_back(Panel, u8)
  | withdraw_or_register(Set<Flag>)
  | toggle_seat(Panel, Person)
  | hand_to(Person)
  | try_handover(Person, Person, Person)
  | try_edit(Person, Edit)
  | try_decision(Person, Panel, Vote, Plan)
  | damage(Plan, Damage)
  | restart

type Write = project_edit(Edit) | decision(Panel, Vote, Plan)

// A write that was saved, with its idempotency key and its reply.
data Saved { write: Write, key: Text, status: Int, body: Text }

// `clients` and `person_ids` are by Person, and `project_ids` by Slot. Each seat has a stream.
// `saved` has each person's last write to each project.
data Run {
  clients: List<TestClient>,
  person_ids: List<Text>,
  project_ids: List<Text> = ["none", "none", "none"],
  streams: Map<(Panel, Person), OpenStream> = Map(),
  saved: Map<(Person, Text), Saved> = Map(),
  fair: Fair = Fair {},
}

fn Run.client(self, person: Person) -> TestClient { @clients[Int(person)] }

fn Run.register(edit self, slot: Slot, flags: Set<Flag>) {
  id = register(@client(slot.teacher), flags.map(flag => flag.name)).text_at("id")
  @project_ids[Int(slot)] = id
  var project = Project { id, teacher: slot.teacher, flags }
  project.note(slot.teacher, "registered")
  @fair.projects.push(project)
}

fn Run.send(self, by: Person, id: Str, write: Write, key: Str) -> Reply {
  (client, path) = (@client(by).with_header("idempotency-key", key), "/projects/{id}")
  match write {
    :project_edit(:set_flags(flags)) => set_flags(client, path, flags.map(flag => flag.name))
    :project_edit(:upload(plan)) => upload(client, path, plan.name)
    :project_edit(:withdraw) => client.delete(path)
    :decision(panel, vote, plan) => decide(client, path, panel.name, vote.name, plan.name)
  }
}

fn Run.write(edit self, by: Person, id: Str, write: Write) {
  key = "after-{@fair.changes}"
  reply = @send(by, id, write, key)
  status = match write {
    :project_edit(change) => @fair.edit_project(by, id, change)
    :decision(panel, vote, plan) => @fair.decide(by, id, panel, vote, plan)
  }

  expect reply.status() == status
  if status < 300 {
    @saved[(by, Text(id))] = Saved { write, key, status, body: reply.body }
  }
}

fn Run.edit_project(edit self, by: Person, id: Str, change: Edit) {
  @write(by, id, :project_edit(change))
}

fn Run.decide(edit self, by: Person, id: Str, panel: Panel, vote: Vote, plan: Plan) {
  @write(by, id, :decision(panel, vote, plan))
}

// Has the board's `nth` reviewer decide on the current file.
fn Run.review(edit self, id: Str, panel: Panel, nth: u8, vote: Vote) {
  reviewers = @fair.reviewers(panel)
  if reviewers.is_empty() { return }
  @decide(reviewers[nth % reviewers.size], id, panel, vote, @fair.find(id)?.plan else :one)
}

fn Run.hand_over(edit self, by: Person, from: Person, to: Person) {
  reply = hand_over(@client(by), @person_ids[Int(from)], @person_ids[Int(to)])
  (status, moved) = @fair.hand_over(by, from, to)
  expect reply.status() == status
  if status == 200 { expect reply.json_at("moved") == json.encode(moved) }
}

fn Run.listen(edit self, panel: Panel, person: Person) {
  stream = @client(person).stream("/boards/{panel.name}/events")
  expect stream.read_for(10ms).size == 1
  @streams[(panel, person)] = stream
}

fn Run.toggle_seat(edit self, panel: Panel, person: Person) {
  id = @person_ids[Int(person)]
  if @streams.swap_remove((panel, person)) is some(stream) {
    @fair.seats.swap_remove((panel, person))
    expect unseat(@client(:olga), panel.name, id).status() == 204
    expect stream.next(2s).is_closed()
    expect @client(person).get("/boards/{panel.name}/queue").status() == 403
  } else {
    @fair.seats.add((panel, person))
    expect seat(@client(:olga), panel.name, id).status() == 204
    @listen(panel, person)
  }
}

fn Run.restart(edit self) {
  for _, stream in @streams { stream.close() }
  kill()
  start([])
  for (panel, person) in @streams.keys() { @listen(panel, person) }
}

fn Run.act(edit self, slot: Slot, action: Action) {
  id = @project_ids[Int(slot)]
  teacher = @fair.find(id)?.teacher else slot.teacher
  match action {
    :toggle_flag(flag) => {
      var flags = @fair.find(id)?.flags else Set()
      if not flags.swap_remove(flag) { flags.add(flag) }
      @edit_project(teacher, id, :set_flags(flags))
    }
    :revise(plan) => @edit_project(teacher, id, :upload(plan))
    :approve(panel, nth) => @review(id, panel, nth, :approve)
    :send_back(panel, nth) => @review(id, panel, nth, :send_back)
    :withdraw_or_register(flags) => if @fair.find(id)?.is_withdrawn != false {
      @register(slot, flags)
    } else {
      @edit_project(teacher, id, :withdraw)
    }
    :toggle_seat(panel, person) => @toggle_seat(panel, person)
    :hand_to(person) => @hand_over(:olga, teacher, person)
    :try_handover(by, from, to) => @hand_over(by, from, to)
    :try_edit(person, change) => @edit_project(person, id, change)
    :try_decision(person, panel, vote, plan) => @decide(person, id, panel, vote, plan)
    :damage(plan, how) => {
      damage(plan.name, how)
      @fair.damage(plan)
    }
    :restart => @restart()
  }
}

// ## Comparing the two

fn Run.check_lists(self) {
  for person in Person.all {
    visible = @fair.projects.filter(project => @fair.can_see(person, project))
    expect read_list<Shown>(@client(person), "/projects")
      == visible.filter(project => not project.is_withdrawn).map(shown)
    expect read_list<Shown>(@client(person), "/projects", "dropped=true")
      == visible.filter(project => not project.dropped().is_empty()).map(shown)
  }

  for panel in Panel.all {
    for person in @fair.reviewers(panel) {
      expect read_list<Shown>(@client(person), "/boards/{panel.name}/queue")
        == @fair.queue(panel).map(shown)
    }
  }
}

// Looks the project up as each person, and lists those that have its status.
fn Run.check_project(self, id: Str) {
  found = @fair.find(id)
  for person in Person.all {
    reply = @client(person).get("/projects/{id}")
    if found is some(project) and @fair.can_see(person, project) {
      expect json.decode<Shown>(reply.body) == shown(project)
      expect reply.text_at("teacher_id") == @person_ids[Int(project.teacher)]
    } else {
      expect reply.status() == 404
    }
  }

  status = found?.status() else "cleared"
  alike = @fair.projects.filter(project => project.status() == status)
  for filter in ["status={status}", "status={status}&dropped=false"] {
    expect read_list<Shown>(@client(:olga), "/projects", filter) == alike.map(shown)
  }

  expect read_list<Shown>(@client(:olga), "/projects", "status={status}&dropped=true")
    == alike.filter(project => not project.dropped().is_empty()).map(shown)
}

fn Run.shown_entry(self, number: Int, entry: Entry) -> ShownEntry {
  ShownEntry {
    number,
    by_id: @person_ids[Int(entry.by)],
    by: address_of(entry.by.name),
    kind: entry.kind,
    hazards: names_of(entry.flags),
    sha256: entry.plan.map(plan => hash_of(plan.name)),
    status: entry.status,
    board: entry.decided.map(((panel, _)) => Text(panel.name)),
    verdict: entry.decided.map(((_, vote)) => Text(vote.name)),
    from_id: entry.handed.map(((from, _)) => @person_ids[Int(from)]),
    to_id: entry.handed.map(((_, to)) => @person_ids[Int(to)]),
  }
}

// Reads the project's history as each person.
fn Run.check_history(self, id: Str) {
  (found, path) = (@fair.find(id), "/projects/{id}/history")
  for person in Person.all {
    if found is some(project) and @fair.can_see(person, project) {
      expect read_list<ShownEntry>(@client(person), path)
        == List.filled_by(project.history.size, i => @shown_entry(i + 1, project.history[i]))
    } else {
      expect @client(person).get(path).status() == 404
    }
  }
}

// Asks the project for each file, as each person.
fn Run.check_files(self, id: Str) {
  found = @fair.find(id)
  for person in Person.all {
    for plan in Plan.all {
      reply = @client(person).get("/projects/{id}/protocol/{hash_of(plan.name)}")
      if found is some(project) and @fair.can_see(person, project) and project.plans.has(plan) {
        if @fair.damaged.has((project.id, plan)) {
          expect reply.status() == 503
        } else {
          expect reply.body == pdf(plan.name)
        }
      } else {
        expect reply.status() == 404
      }
    }
  }
}

// Each project's file is on the disk once, so it counts once toward a quota.
fn Run.check_copies(self) {
  for plan in Plan.all {
    expect stored_copies(plan.name).size == @fair.projects.count(
      project => project.plans.has(plan) and not @fair.damaged.has((project.id, plan))
    )
  }
}

// A repeat gets its first reply if it's from someone who may still see the project. The checks that
// follow show that it changes nothing.
fn Run.check_repeats(self) {
  for (by, id), first in @saved {
    reply = @send(by, id, first.write, first.key)
    if @fair.find(id) is some(project) and @fair.can_see(by, project) {
      expect reply.status() == first.status and reply.body == first.body
    } else {
      expect reply.status() == 404
    }
  }
}

fn Run.step(edit self, slot: Slot, action: Action) {
  (since, earlier) = (checkpoint(), copy @fair)
  @act(slot, action)
  id = @project_ids[Int(slot)]
  @check_repeats()
  wait(1s)

  mailed = @fair.projects.flat_map(project => @fair.mailed_since(earlier, project.id))
  for person in Person.all {
    expect mails_to(person.name, since).size == mailed.count(recipient => recipient == person)
  }

  for (panel, _), stream in @streams {
    expect stream.read_for(1ms).size
      == if @fair.queue(panel) == earlier.queue(panel) { 0 } else { 1 }
  }

  @check_lists()
  @check_copies()

  // A handover may also move other slots' projects.
  others =
    @fair.projects.filter(project => project.id != id and earlier.find(project.id) != project)
  for changed_id in [id] + others.map(project => project.id) {
    @check_project(changed_id)
    @check_history(changed_id)
    @check_files(changed_id)
  }
}

// Bo is both a teacher and a reviewer, and only Ann sits on no board.
fn open_fair() -> Run {
  clients = Person.all.map(person => if person is :olga { organizer() } else { join(person.name) })
  var run = Run { clients, person_ids: clients.map(id_of) }
  seats: List<(Panel, Person)> = [
    (:human_subjects, :rae),
    (:animal_care, :rae),
    (:animal_care, :rob),
    (:scientific_review, :rob),
    (:scientific_review, :bo),
  ]

  for (panel, person) in seats { run.toggle_seat(panel, person) }
  run
}

// With one project, the steps build on each other, so they reach its deeper states.
test "after any steps on one project, the server agrees with the model" (
  flags: Set<Flag>,
  actions: List<Action>,
) {
  set_time_limit(480s)
  with_server(() => {
    var run = open_fair()
    run.step(:first, :withdraw_or_register(flags))
    run.step(:first, :revise(:one))
    for action in actions { run.step(:first, action) }
  })
}

test "after any steps on several projects, the server agrees with the model" (
  steps: List<(Slot, Action)>,
) {
  set_time_limit(480s)
  with_server(() => {
    var run = open_fair()
    run.step(:first, :withdraw_or_register(Set.of([:people, :animals, :microbes])))
    run.step(:second, :withdraw_or_register(Set.of([:animals])))
    run.step(:third, :withdraw_or_register(Set.of([:animals, :chemicals])))
    for slot in [Slot.third, :first] { run.step(slot, :revise(:one)) }
    for (slot, action) in steps { run.step(slot, action) }
  })
}
