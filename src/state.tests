// These tests break each rule in `State.rules` on purpose. The routes never do, so nothing else
// would notice if a rule were weakened or removed.
import server/attachments { fake_file }
import server/jobs
import ./project { Verdict }

fn project_of(teacher_id: Str) -> Project {
  var project = Project(teacher_id, "Mazes", "Sam", Set.of([:animals, :people]))
  project.upload(fake_file("plan"), Moment.epoch())
  project
}

fn decided(board: Board, reviewer_id: Str, verdict: Verdict, teacher_id: Str = "ann") -> Project {
  var project = project_of(teacher_id)
  sha256 = fake_file("plan").sha256
  project.decide(board, Decision {
    verdict,
    sha256,
    reviewer_id,
    comment: "",
    decided_at: Moment.epoch(),
  })

  project
}

fn withdrawn() -> Project {
  var project = project_of("ann")
  project.withdraw()
  project
}

fn approved(board: Board, reviewer_id: Str) -> Project { decided(board, reviewer_id, :approve) }

fn entry_for(project: Project, act: Act, by_id: Str = "ann") -> Entry {
  Entry {
    at: Moment.epoch(),
    by_id,
    by: "{by_id}@example.com",
    act,
    flags: project.flags,
    sha256: project.protocol?.file.sha256,
    status: project.status(),
  }
}

// Replaces a project and keeps any file that it loses, but adds no entry.
fn State.revise(edit self, id: Str, revised: Project) {
  file = @projects.get(id)?.protocol?.file else panic("it isn't there")
  @projects.put(id, revised)
  if not revised.is_current(file.sha256) { @earlier_files.put((id, file.sha256), file) }
}

// Returns the first rule that `user_id` breaks by this edit. Beforehand, Ann has the projects "p",
// "approved", "sent back" and "withdrawn", and Rae and Rob sit on the animal-care board.
fn broken_rule(user_id: Str, make_edit: fn(edit State), role: Int = 0) -> Text? {
  var before = State {}
  before.projects.put("p", project_of("ann"))
  before.projects.put("approved", approved(:animal_care, "rae"))
  before.projects.put("sent back", decided(:animal_care, "rae", :send_back))
  before.projects.put("withdrawn", withdrawn())
  before.history.put(("p", 1), entry_for(project_of("ann"), :uploaded))
  before.earlier_files.put(("p", fake_file("draft").sha256), fake_file("draft"))
  for reviewer_id in ["rae", "rob"] { before.seat(:animal_care, reviewer_id) }
  var after = copy before, tx = saved_state.fake_tx(user_id, Moment.epoch(), role)
  make_edit(edit after)
  saved_state.run_rules(before, after, edit tx)
  tx.broken_rule.map(refusal => "{refusal}")
}

const unrecorded = "each change to a project is in its history"

// Whether the edit passes every rule but the last, which asks for its entry.
fn is_allowed(user_id: Str, make_edit: fn(edit State), role: Int = 0) -> Bool {
  rule = broken_rule(user_id, make_edit, role) else return true
  rule.contains(unrecorded)
}

test "only its teacher adds, changes or withdraws a project" {
  user = each("ann", "bo")
  var unflagged = project_of("ann"), revised = project_of("ann")
  unflagged.set_flags(Set())
  revised.upload(fake_file("revised plan"), Moment.epoch())
  expect is_allowed(user, state => state.revise("p", revised)) == (user == "ann")
  expect is_allowed(user, state => state.projects.put("q", project_of("ann"))) == (user == "ann")
  expect is_allowed(user, state => state.projects.put("p", unflagged)) == (user == "ann")
  expect is_allowed(user, state => state.projects.put("p", withdrawn())) == (user == "ann")
  expect not is_allowed(user, state => state.projects.put("p", project_of("bo")))
}

fn handed_to_bo(take project: Project) -> Project {
  project.hand_to("bo")
  project
}

test "only the organizer hands a project over, and never one that's withdrawn" {
  (user, role) = (each("ann", "bo", "olga"), each(0, organizer_role))
  expect is_allowed(user, state => state.projects.put("p", handed_to_bo(project_of("ann"))), role)
    == (role == organizer_role)
  expect not is_allowed(
    user,
    state => state.projects.put("withdrawn", handed_to_bo(withdrawn())),
    role,
  )
}

test "a handover can't forget who registered a project" {
  expect not is_allowed("olga", state => state.projects.put("p", project_of("bo")), organizer_role)
}

// Each of these organizers could make the other change by itself.
test "a handover can't also change a project's flags, file, decisions or status" {
  var unflagged = project_of("ann"), revised = project_of("ann")
  unflagged.set_flags(Set())
  revised.upload(fake_file("revised plan"), Moment.epoch())
  for (user, now) in [
    ("ann", unflagged),
    ("ann", revised),
    ("ann", withdrawn()),
    ("rae", approved(:animal_care, "rae")),
  ] {
    expect is_allowed(user, state => state.revise("p", now), organizer_role)
    expect not is_allowed(user, state => state.revise("p", handed_to_bo(now)), organizer_role)
  }
}

test "not even its teacher removes a project, or changes one that's withdrawn" {
  var revised = withdrawn()
  revised.upload(fake_file("revised plan"), Moment.epoch())
  expect not is_allowed("ann", state => state.projects.remove(each("p", "withdrawn")))
  expect not is_allowed("ann", state => state.revise("withdrawn", revised))
  expect not is_allowed("ann", state => state.projects.put("withdrawn", project_of("ann")))
}

test "a project's files are never lost or swapped, and it gains none that it didn't have" {
  var revised = project_of("ann")
  revised.upload(fake_file("revised plan"), Moment.epoch())
  expect not is_allowed("ann", state => state.projects.put("p", revised))

  (draft, other) = (fake_file("draft"), fake_file("other"))
  expect not is_allowed("ann", state => state.earlier_files.remove(("p", draft.sha256)))
  expect not is_allowed("ann", state => state.earlier_files.put(("p", draft.sha256), other))
  expect not is_allowed("ann", state => state.earlier_files.put(("p", other.sha256), other))
}

test "not even its teacher gives a project another title or student" {
  (title, student) = (each("Mazes", "Rockets"), each("Sam", "Pat"))
  var renamed = Project("ann", title, student, Set())
  renamed.upload(fake_file("plan"), Moment.epoch())
  expect is_allowed("ann", state => state.projects.put("p", renamed))
    == (title == "Mazes" and student == "Sam")
}

test "a teacher has at most 1,000 projects, counting those that are withdrawn" {
  count = each(1_000, 1_001)
  is_saved = is_allowed("ann", state => {
    for i in 4..count { state.projects.put("{i}", project_of("ann")) }
  })

  expect is_saved == (count == 1_000)
}

test "only the organizer says who sits on a board" {
  role = each(0, organizer_role)
  expect is_allowed("bo", state => state.seat(:animal_care, "bo"), role) == (role == organizer_role)
  expect is_allowed("bo", state => state.unseat(:animal_care, "rae"), role)
    == (role == organizer_role)
}

test "only a board's reviewers decide for it, each in their own name" {
  expect is_allowed("rae", state => state.projects.put("p", approved(:animal_care, "rae")))
  expect not is_allowed("rae", state => state.projects.put("p", approved(:human_subjects, "rae")))
  expect not is_allowed("rae", state => state.projects.put("p", approved(:animal_care, "rob")))
  expect not is_allowed("bo", state => state.projects.put("p", approved(:animal_care, "bo")))
  expect not is_allowed("ann", state => state.projects.put("new", approved(:animal_care, "rae")))
}

test "a teacher doesn't decide on her own project, even from a seat on its board" {
  teacher = each("ann", "rae")
  var before = State {}
  before.projects.put("p", project_of(teacher))
  before.seat(:animal_care, "rae")

  var after = copy before, tx = saved_state.fake_tx("rae", Moment.epoch())
  after.projects.put("p", decided(:animal_care, "rae", :approve, teacher))
  saved_state.run_rules(before, after, edit tx)
  broken = if teacher == "rae" { "only a board's reviewers decide for it" } else { unrecorded }
  expect tx.broken_rule is some(refusal) and "{refusal}".contains(broken)
}

test "a teacher ends a decision only by replacing its file" {
  var revised = approved(:animal_care, "rae")
  revised.upload(fake_file("revised plan"), Moment.epoch())
  expect is_allowed("ann", state => state.revise("approved", revised))
  expect not is_allowed("ann", state => state.projects.put("approved", project_of("ann")))
}

test "only its author or a revision lifts a send-back, and any reviewer replaces an approval" {
  (user, verdict) = (each("rae", "rob"), each(Verdict.all))
  replaced = decided(:animal_care, user, verdict)
  expect is_allowed(user, state => state.projects.put("sent back", replaced)) == (user == "rae")
  expect is_allowed(user, state => state.projects.put("approved", replaced))

  var revised = decided(:animal_care, "rae", :send_back)
  revised.upload(fake_file("revised plan"), Moment.epoch())
  expect is_allowed("ann", state => state.revise("sent back", revised))
}

test "a change can't alter a queue and leave its version as it was" {
  change = each("join", "leave", "alter")
  var revised = project_of("ann")
  revised.upload(fake_file("revised plan"), Moment.epoch())

  // The store adds 1 before the rules run, so taking 1 away first cancels the wake-up.
  is_canceled = each(true, false)
  is_saved = is_allowed("ann", state => {
    match change {
      "join" => state.projects.put("q", revised)
      "leave" => state.projects.put("p", withdrawn())
      else => state.revise("p", revised)
    }

    if is_canceled { state.queue_versions.put("animal_care", -1) }
  })

  expect is_saved == not is_canceled
}

// Returns whether the rules let `user_id` change "p" to `now`, and add these numbered entries.
fn may_record(user_id: Str, now: Project, entries: [(Int, Entry)], role: Int = 0) -> Bool {
  broken_rule(user_id, state => {
    state.revise("p", now)
    for (number, entry) in entries { state.history.put(("p", number), entry) }
  }, role) is none
}

test "a change adds exactly one entry, under the next number, and leaves the others alone" {
  entry = entry_for(withdrawn(), :withdrawn)
  expect may_record("ann", withdrawn(), [(2, entry)])
  expect not may_record("ann", withdrawn(), [])
  expect not may_record("ann", withdrawn(), [(3, entry)])
  expect not may_record("ann", withdrawn(), [(2, entry), (3, entry)])
  expect not may_record("ann", withdrawn(), [(1, entry), (2, entry)])
  expect not is_allowed("ann", state => state.history.remove(("p", 1)))
  expect not is_allowed("ann", state => state.history.put(("no project", 1), entry))
}

test "an entry has the kind of its change, and there's none without a change" {
  var unflagged = project_of("ann"), revised = project_of("ann")
  unflagged.set_flags(Set())
  revised.upload(fake_file("revised plan"), Moment.epoch())
  approval = Act.decided(Ruling { board: :animal_care, verdict: :approve, comment: "" })
  handover = Act.handed_over(Handover { from_id: "ann", to_id: "bo" })
  changes: List<(Text, Project, Act?)> = [
    ("ann", unflagged, :flags_changed),
    ("ann", revised, :uploaded),
    ("ann", withdrawn(), :withdrawn),
    ("rae", approved(:animal_care, "rae"), approval),
    ("olga", handed_to_bo(project_of("ann")), handover),
    ("ann", project_of("ann"), none),
  ]

  for (user, now, true_act) in changes {
    role = if user == "olga" { organizer_role } else { 0 }
    for act in [Act.registered, :flags_changed, :uploaded, :withdrawn, approval, handover] {
      expect may_record(user, now, [(2, entry_for(now, act, user))], role) == (true_act == act)
    }
  }
}

test "the same file can't be given a later place in a queue, with an entry or without" {
  var later = project_of("ann")
  for text in ["other", "plan"] { later.upload(fake_file(text), Moment.epoch() + 1s) }
  expect not may_record("ann", later, [])
  expect not may_record("ann", later, [(2, entry_for(later, :uploaded))])
}

test "the same file again leaves one copy, even if an old release kept it as an earlier one" {
  (project, file) = (project_of("ann"), fake_file("plan"))
  var state = State {}
  state.projects.put("p", project)
  state.earlier_files.put(("p", file.sha256), file)
  state.save_upload(saved_state.fake_tx("ann", Moment.epoch()), "p", project)
  expect state.earlier_files.size() == 0 and state.history.size() == 0
}

test "an entry can't misstate who, when, how the project stood or what was decided" {
  now = approved(:animal_care, "rae")
  ruling = Ruling { board: :animal_care, verdict: :approve, comment: "" }
  entry = entry_for(now, :decided(ruling), "rae")
  for untrue in [
    Entry { ..entry, by_id: "rob" },
    Entry { ..entry, at: entry.at + 1ms },
    Entry { ..entry, flags: Set() },
    Entry { ..entry, sha256: fake_file("draft").sha256 },
    Entry { ..entry, status: :cleared },
    Entry { ..entry, act: :decided(Ruling { ..ruling, board: :human_subjects }) },
    Entry { ..entry, act: :decided(Ruling { ..ruling, verdict: :send_back }) },
    Entry { ..entry, act: :decided(Ruling { ..ruling, comment: "Fine" }) },
  ] {
    expect not may_record("rae", now, [(2, untrue)])
  }
}

test "nobody decides on a project that was theirs, but may on any other" {
  (handed_id, from_id) = (each("p", "q"), each("rae", "rob"))
  var before = State {}
  before.projects.put("p", project_of("ann"))
  before.seat(:animal_care, "rae")
  handover = Handover { from_id, to_id: "ann" }
  before.history.put((handed_id, 1), entry_for(project_of("ann"), :handed_over(handover), "olga"))

  var after = copy before, tx = saved_state.fake_tx("rae", Moment.epoch())
  now = approved(:animal_care, "rae")
  ruling = Ruling { board: :animal_care, verdict: :approve, comment: "" }
  after.projects.put("p", now)
  after.history.put(("p", before.next_number("p")), entry_for(now, :decided(ruling), "rae"))
  saved_state.run_rules(before, after, edit tx)
  expect (tx.broken_rule is not none) == (handed_id == "p" and from_id == "rae")
}

test "a handover's entry can't misstate either teacher" {
  (from_id, to_id) = (each("ann", "bo", "cy"), each("ann", "bo", "cy"))
  now = each(project_of("ann"), handed_to_bo(project_of("ann")))
  entry = entry_for(now, :handed_over(Handover { from_id, to_id }), "olga")
  expect may_record("olga", now, [(2, entry)], organizer_role)
    == (from_id == "ann" and to_id == "bo" and now.teacher_id == "bo")
}

// src/notices.stet keeps its queue private, so this reads it by its saved name.
data SavedNotices {}
SavedNotices is jobs.Queue { name = "notices" }

test "a change to several projects queues the notices of each" {
  var before = State {}, tx = saved_state.fake_tx("ann", Moment.epoch())
  for reviewer_id in ["rae", "rob"] { before.seat(:animal_care, reviewer_id) }
  var mice = Project("ann", "Mice", "Sam", Set.of([:animals]))
  before.projects.put("mice", mice)
  var after = copy before
  mice.withdraw()
  fish = Project("ann", "Fish", "Sam", Set.of([:animals, :people]))
  kites = Project("ann", "Kites", "Sam", Set())
  for (id, project, act) in [
    ("mice", mice, Act.withdrawn),
    ("fish", fish, Act.registered),
    ("kites", kites, Act.registered),
  ] {
    after.projects.put(id, project)
    after.history.put((id, 1), entry_for(project, act))
  }

  saved_state.run_rules(before, after, edit tx)
  expect tx.broken_rule is none

  // of the mice and the fish
  for owner in ["ann", "to rae", "to rob"] { expect SavedNotices {}.count_for(tx, owner) == 2 }
}

test "a tally starts afresh after a day, or if the clock is set back" {
  (later, expected) = each((0s, 5), (24h - 1ms, 5), (24h, 3), (-1ms, 3))
  var state = State {}
  state.add_to_tally("ann", Moment.epoch(), 2)
  state.add_to_tally("ann", Moment.epoch() + later, 3)
  expect state.tallies.get("ann")?.changes == expected
}
