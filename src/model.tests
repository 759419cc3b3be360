// A plain model of the fair, for src/histories.tests. It's written from SPEC.md and NOTES.md, and
// shares nothing with the server, so keep it that way.

pub type Flag = people | animals | chemicals | microbes
pub type Panel = human_subjects | animal_care | scientific_review
pub type Plan = one | two
pub type Vote = approve | send_back

// Olga is the organizer. Any of them may be given a seat.
pub type Person = olga | ann | bo | rae | rob

// `number` tells a ruling from a repeat of it.
pub data Ruling { by: Person, vote: Vote, number: Int }

// A line of a project's history. `decided` is only for a decision, and `handed`, which has the old
// teacher and the new one, for a handover.
pub data Line {
  by: Person,
  kind: Text,
  flags: Set<Flag>,
  plan: Plan?,
  status: Text,
  decided: (Panel, Vote)?,
  handed: (Person, Person)?,
}

// `uploaded` is the number of the change that made `plan` current, and `plans` has every one that
// has been.
pub data Entry {
  id: Text,
  teacher: Person,
  flags: Set<Flag>,
  plan: Plan? = none,
  uploaded: Int = 0,
  plans: Set<Plan> = Set(),
  rulings: Map<Panel, Ruling> = Map(),
  is_withdrawn: Bool = false,
  history: List<Line> = [],
}

pub fn Entry.required(self) -> List<Panel> {
  if @is_withdrawn { return [] }
  var panels = List<Panel>()
  if @flags.has(:people) { panels.push(:human_subjects) }
  if @flags.has(:animals) { panels.push(:animal_care) }
  if @flags.has(:chemicals) or @flags.has(:microbes) { panels.push(:scientific_review) }
  panels
}

pub fn Entry.standing(self, panel: Panel) -> Text {
  if not @required().has(panel) { return "not_required" }
  if @plan is none { return "awaiting_protocol" }
  ruling = @rulings.get(panel) else return "pending"
  if ruling.vote is :approve { "approved" } else { "sent_back" }
}

pub fn Entry.status(self) -> Text {
  if @is_withdrawn { return "withdrawn" }
  standings = @required().map(panel => @standing(panel))
  if @plan is none { return "awaiting_protocol" }
  if standings.all(standing => standing == "approved") { return "cleared" }
  if standings.has("sent_back") { "sent_back" } else { "in_review" }
}

// Adds a line for the change that has just been made.
pub fn Entry.note(
  edit self,
  by: Person,
  kind: Str,
  decided: (Panel, Vote)? = none,
  handed: (Person, Person)? = none,
) {
  @history.push(Line { by, kind, flags: @flags, plan: @plan, status: @status(), decided, handed })
}

// The boards that it no longer needs, and whose last word on it was a send-back.
pub fn Entry.dropped(self) -> List<Panel> {
  Panel.all.filter(panel => {
    last = @history.last_where(line => line.decided?.0 == panel)
    last?.decided?.1 == :send_back and not @required().has(panel)
  })
}

// `entries` are in the order that they were registered. `damaged` has each file, with its project's
// id, that was damaged on the disk and hasn't been uploaded since.
pub data Fair {
  entries: List<Entry> = [],
  seats: Set<(Panel, Person)> = Set(),
  changes: Int = 0,
  damaged: Set<(Text, Plan)> = Set(),
}

pub fn Fair.find(self, id: Str) -> Entry? { @entries.first_where(entry => entry.id == id) }

pub fn Fair.reviewers(self, panel: Panel) -> List<Person> {
  Person.all.filter(person => @seats.has((panel, person)))
}

pub fn Fair.can_see(self, person: Person, entry: Entry) -> Bool {
  person is :olga
    or person == entry.teacher
    or entry.required().any(panel => @seats.has((panel, person)))
}

pub fn Fair.queue(self, panel: Panel) -> List<Entry> {
  @entries.filter(entry => entry.standing(panel) == "pending").sorted_by(entry => entry.uploaded)
}

// ## Changes
// Each returns the HTTP status that the server has to give.

pub type Edit = set_flags(Set<Flag>) | upload(Plan) | withdraw

pub fn Fair.edit_entry(edit self, by: Person, id: Str, change: Edit) -> Int {
  at = @entries.find_where(entry => entry.id == id and @can_see(by, entry)) else return 404
  if by != @entries[at].teacher { return 403 }
  if @entries[at].is_withdrawn { return 409 }
  @changes += 1
  if change is :upload(plan) { _ = @damaged.swap_remove((Text(id), plan)) }
  match change {
    :set_flags(flags) => if @entries[at].flags != flags {
      @entries[at].flags = flags
      @entries[at].note(by, "flags_changed")
    }
    :upload(plan) => if @entries[at].plan != plan {
      @entries[at] = Entry { ..@entries[at], plan, uploaded: @changes, rulings: Map() }
      @entries[at].plans.add(plan)
      @entries[at].note(by, "uploaded")
    }
    :withdraw => {
      @entries[at].is_withdrawn = true
      @entries[at].note(by, "withdrawn")
      return 204
    }
  }

  200
}

pub fn Fair.decide(edit self, by: Person, id: Str, panel: Panel, vote: Vote, plan: Plan) -> Int {
  at = @entries.find_where(entry => entry.id == id and @can_see(by, entry)) else return 404
  entry = @entries[at]
  was_teacher = entry.history.any(line => line.handed?.0 == by)
  if not @seats.has((panel, by)) or by == entry.teacher or was_teacher { return 403 }
  if not entry.required().has(panel) or entry.plan != plan { return 409 }
  if entry.standing(panel) == "sent_back" and entry.rulings.get(panel)?.by != by { return 409 }
  @changes += 1
  @entries[at].rulings[panel] = Ruling { by, vote, number: @changes }
  @entries[at].note(by, "decided", (panel, vote))
  200
}

// This one also returns the ids of the projects that move.
pub fn Fair.hand_over(edit self, by: Person, from: Person, to: Person) -> (Int, List<Text>) {
  if by is not :olga { return (403, []) }
  if from == to { return (400, []) }
  var moved = List<Text>()
  for edit entry in @entries {
    if entry.teacher != from or entry.is_withdrawn { continue }
    entry.teacher = to
    entry.note(by, "handed_over", handed: (from, to))
    moved.push(entry.id)
  }

  (200, moved)
}

pub fn Fair.damage(edit self, plan: Plan) {
  for entry in @entries {
    if entry.plans.has(plan) { @damaged.add((entry.id, plan)) }
  }
}

// Who is mailed as one project goes from how it was in `earlier` to how it is here, once for each
// mail.
pub fn Fair.mailed_since(self, earlier: Fair, id: Str) -> List<Person> {
  now = @find(id) else return []
  was = earlier.find(id) else Entry { id, teacher: now.teacher, flags: Set() }
  panels = Panel.all.filter(panel => {
    was.standing(panel) != now.standing(panel)
      or (was.plan != now.plan and now.required().has(panel))
  })

  var mailed = panels.flat_map(panel => @reviewers(panel))
  is_handed_a_send_back = was.teacher != now.teacher and now.status() == "sent_back"
  if not panels.is_empty() or is_handed_a_send_back { mailed.push(now.teacher) }
  if now.dropped().any(panel => not was.dropped().has(panel)) { mailed.push(:olga) }
  mailed
}
