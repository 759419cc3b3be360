// A plain model of the fair, for src/generated.tests. It's written from SPEC.md and NOTES.md, and
// shares nothing with the server, so keep it that way.

pub type Flag = people | animals | chemicals | microbes
pub type Panel = human_subjects | animal_care | scientific_review
pub type Plan = one | two
pub type Vote = approve | send_back

// Olga is the organizer. Any of them may be given a seat.
pub type Person = olga | ann | bo | rae | rob

// `number` tells a ruling from a repeat of it.
pub data Ruling { by: Person, vote: Vote, number: Int }

// An entry in a project's history. `decided` is only for a decision, and `handed`, which has the
// old teacher and the new one, for a handover.
pub data Entry {
  by: Person,
  kind: Text,
  flags: Set<Flag>,
  plan: Plan?,
  status: Text,
  decided: (Panel, Vote)?,
  handed: (Person, Person)?,
}

// `uploaded` is the number of the change that made `plan` current, and `plans` has every one that
// has been.
pub data Project {
  id: Text,
  teacher: Person,
  flags: Set<Flag>,
  plan: Plan? = none,
  uploaded: Int = 0,
  plans: Set<Plan> = Set(),
  rulings: Map<Panel, Ruling> = Map(),
  is_withdrawn: Bool = false,
  history: List<Entry> = [],
}

pub fn Project.required(self) -> List<Panel> {
  if @is_withdrawn { return [] }
  var panels = List<Panel>()
  if @flags.has(:people) { panels.push(:human_subjects) }
  if @flags.has(:animals) { panels.push(:animal_care) }
  if @flags.has(:chemicals) or @flags.has(:microbes) { panels.push(:scientific_review) }
  panels
}

pub fn Project.standing(self, panel: Panel) -> Text {
  if not @required().has(panel) { return "not_required" }
  if @plan is none { return "awaiting_protocol" }
  ruling = @rulings.get(panel) else return "pending"
  if ruling.vote is :approve { "approved" } else { "sent_back" }
}

pub fn Project.status(self) -> Text {
  if @is_withdrawn { return "withdrawn" }
  standings = @required().map(panel => @standing(panel))
  if @plan is none { return "awaiting_protocol" }
  if standings.all(standing => standing == "approved") { return "cleared" }
  if standings.has("sent_back") { "sent_back" } else { "in_review" }
}

// Adds an entry for the change that has just been made.
pub fn Project.note(
  edit self,
  by: Person,
  kind: Str,
  decided: (Panel, Vote)? = none,
  handed: (Person, Person)? = none,
) {
  @history.push(Entry { by, kind, flags: @flags, plan: @plan, status: @status(), decided, handed })
}

// The boards that it no longer needs, and whose last word on it was a send-back.
pub fn Project.dropped(self) -> List<Panel> {
  Panel.all.filter(panel => {
    last = @history.last_where(entry => entry.decided?.0 == panel)
    last?.decided?.1 == :send_back and not @required().has(panel)
  })
}

// `projects` are in the order that they were registered. `damaged` has each file, with its
// project's id, that was damaged on the disk and hasn't been uploaded since.
pub data Fair {
  projects: List<Project> = [],
  seats: Set<(Panel, Person)> = Set(),
  changes: Int = 0,
  damaged: Set<(Text, Plan)> = Set(),
}

pub fn Fair.find(self, id: Str) -> Project? { @projects.first_where(project => project.id == id) }

pub fn Fair.reviewers(self, panel: Panel) -> List<Person> {
  Person.all.filter(person => @seats.has((panel, person)))
}

pub fn Fair.can_see(self, person: Person, project: Project) -> Bool {
  person is :olga
    or person == project.teacher
    or project.required().any(panel => @seats.has((panel, person)))
}

pub fn Fair.queue(self, panel: Panel) -> List<Project> {
  @projects
    .filter(project => project.standing(panel) == "pending")
    .sorted_by(project => project.uploaded)
}

// ## Changes
// Each returns the HTTP status that the server has to give.

pub type Edit = set_flags(Set<Flag>) | upload(Plan) | withdraw

pub fn Fair.edit_project(edit self, by: Person, id: Str, change: Edit) -> Int {
  at = @projects.find_where(project => project.id == id and @can_see(by, project)) else return 404
  if by != @projects[at].teacher { return 403 }
  if @projects[at].is_withdrawn { return 409 }
  @changes += 1
  if change is :upload(plan) { _ = @damaged.swap_remove((Text(id), plan)) }
  match change {
    :set_flags(flags) => if @projects[at].flags != flags {
      @projects[at].flags = flags
      @projects[at].note(by, "flags_changed")
    }
    :upload(plan) => if @projects[at].plan != plan {
      @projects[at] = Project { ..@projects[at], plan, uploaded: @changes, rulings: Map() }
      @projects[at].plans.add(plan)
      @projects[at].note(by, "uploaded")
    }
    :withdraw => {
      @projects[at].is_withdrawn = true
      @projects[at].note(by, "withdrawn")
      return 204
    }
  }

  200
}

pub fn Fair.decide(edit self, by: Person, id: Str, panel: Panel, vote: Vote, plan: Plan) -> Int {
  at = @projects.find_where(project => project.id == id and @can_see(by, project)) else return 404
  project = @projects[at]
  was_teacher = project.history.any(entry => entry.handed?.0 == by)
  if not @seats.has((panel, by)) or by == project.teacher or was_teacher { return 403 }
  if not project.required().has(panel) or project.plan != plan { return 409 }
  if project.standing(panel) == "sent_back" and project.rulings.get(panel)?.by != by { return 409 }
  @changes += 1
  @projects[at].rulings[panel] = Ruling { by, vote, number: @changes }
  @projects[at].note(by, "decided", (panel, vote))
  200
}

// This one also returns the ids of the projects that move.
pub fn Fair.hand_over(edit self, by: Person, from: Person, to: Person) -> (Int, List<Text>) {
  if by is not :olga { return (403, []) }
  if from == to { return (400, []) }
  var moved = List<Text>()
  for edit project in @projects {
    if project.teacher != from or project.is_withdrawn { continue }
    project.teacher = to
    project.note(by, "handed_over", handed: (from, to))
    moved.push(project.id)
  }

  (200, moved)
}

pub fn Fair.damage(edit self, plan: Plan) {
  for project in @projects {
    if project.plans.has(plan) { @damaged.add((project.id, plan)) }
  }
}

// Who is mailed as one project goes from how it was in `earlier` to how it is here, once for each
// mail.
pub fn Fair.mailed_since(self, earlier: Fair, id: Str) -> List<Person> {
  now = @find(id) else return []
  was = earlier.find(id) else Project { id, teacher: now.teacher, flags: Set() }
  panels = Panel.all.filter(panel => {
    was.standing(panel) != now.standing(panel)
      or (was.plan != now.plan and now.required().has(panel))
  })

  var mailed = panels.flat_map(panel => @reviewers(panel))
  is_handed_a_send_back = was.teacher != now.teacher and now.status() == "sent_back"
  if not panels.is_empty() or is_handed_a_send_back { mailed.push(now.teacher) }
  if now.dropped().any(panel => not was.dropped().has(panel)) { mailed.push(:olga) }
  mailed
}
