// The stored data, and the rules that every change to it has to follow.
part access, privacy

import error
import server/attachments { File }
import server/http { Request, SignedIn }
import server/saved_state { Tx }
import server/store
import ./hazards { Board, Hazard }
import ./history { Act, Entry, Handover }
import ./notices
import ./project { Project, Status }

// Teachers and reviewers have role 0.
pub const organizer_role = 1

const max_projects_per_teacher = 1_000

// A change to a project may mail every reviewer, so this bounds the mail that one person causes.
// It's enough to register, upload and revise all of a teacher's projects.
const max_changes_per_day = 3 * max_projects_per_teacher

// `queue` has the projects that wait for each board, by the board's name and the time of upload.
pub data ProjectIndexes { teacher: store.Index<Text>, queue: store.Index<(Text, Moment)> }

pub ProjectIndexes is store.Indexes<Text, Project> {
  fn add_keys(edit self, _id: Text, project: Project) {
    @teacher.add(project.teacher_id)

    // A proof can't follow a loop here. If a board is left out, a claim on `whole_queue` fails.
    @enqueue(:human_subjects, project)
    @enqueue(:animal_care, project)
    @enqueue(:scientific_review, project)
  }
}

fn ProjectIndexes.enqueue(edit self, board: Board, project: Project) {
  protocol = project.protocol else return
  if project.standing(board) is :pending { @queue.add((board.name, protocol.uploaded_at)) }
}

type Projects = store.Table<Text, Project, store.InMemory, ProjectIndexes>

// `old_teacher` has each handover, by the project's id and that of the teacher who gave it up.
pub data HistoryIndexes { old_teacher: store.Index<(Text, Text)> }

pub HistoryIndexes is store.Indexes<(Text, Int), Entry> {
  fn add_keys(edit self, key: (Text, Int), entry: Entry) {
    if entry.act is :handed_over(handover) { @old_teacher.add((key.0, handover.from_id)) }
  }
}

pub data Seat {}

// How many changes to projects someone has made in the day that began at `since`.
data Tally { since: Moment, changes: Int = 0 }

pub type State {
  projects: Projects = store.Table(),
  // by the project's id and the entry's number. It only grows, so it's kept out of memory.
  history: store.Table<(Text, Int), Entry, store.OnDisk, HistoryIndexes> = store.Table(),
  // each file that a revision has replaced, by the project's id and the file's hash
  earlier_files: store.Table<(Text, Text), File> = store.Table(),
  // by the board's name and the reviewer's id
  seats: store.Table<(Text, Text), Seat> = store.Table(),
  queue_versions: store.Table<Text, Int> = store.Table(),  // by the board's name
  tallies: store.Table<Text, Tally> = store.Table(),       // by the person's id
}

pub State is store.Tables

pub const database = saved_state.Database<State>.new()

pub State is saved_state.Stored {
  keeps_members = true
  keeps_jobs = true
  keeps_files = true

  // The store calls this for every change, so no route or job can forget to.
  fn add_to_change(before: State, edit after: State, edit tx: Tx) {
    _ = after.projects.all_changes(before.projects, (id, was, now) => {
      project = now else return true  // The rules refuse a change that removes one.
      notices.queue(after, edit tx, id, was, project)
      notices.queue_for_organizers(edit tx, id, was, project)
      true
    })

    after.wake_queues(before)
    changes = after.history.size() - before.history.size()
    if changes > 0 { after.add_to_tally(tx.user_id, tx.now, changes) }
  }

  fn rules(before: State, after: State, edit tx: Tx) {
    // A new table won't compile until it's listed here.
    State { projects, history: entries, earlier_files, seats, queue_versions: _, tallies } = after

    by_teacher =
      projects.all_changes(before.projects, (_, was, now) => is_by_teacher(tx.user_id, was, now))
    kept_by_teacher = tx.keeps_rule(
      "only its teacher changes a project's flags or file, or withdraws it",
      by_teacher,
    )
    proved require kept_by_teacher

    // The rules on entries see to it that such a change is recorded as a handover.
    handed_by_organizer = projects.all_changes(before.projects, (_, was, now) => {
      earlier = was else return true
      later = now else return true
      later.teacher_id == earlier.teacher_id or tx.role >= organizer_role
    })

    kept_handed_by_organizer =
      tx.keeps_rule("only the organizer hands a project over", handed_by_organizer)
    proved require kept_handed_by_organizer

    only_teacher_moves = projects.all_changes(before.projects, (_, was, now) => {
      earlier = was else return true
      later = now else return true
      later.teacher_id == earlier.teacher_id or has_same_review(earlier, later)
    })

    kept_only_teacher_moves =
      tx.keeps_rule("a handover changes no flags, file, decisions or status", only_teacher_moves)
    proved require kept_only_teacher_moves

    none_removed = projects.all_changes(before.projects, (_, _, now) => now is not none)
    kept_none_removed = tx.keeps_rule("no project is ever removed", none_removed)
    proved require kept_none_removed

    is_final = projects.all_old_rows(before.projects, project => not project.is_withdrawn)
    kept_is_final = tx.keeps_rule("a withdrawn project never changes", is_final)
    proved require kept_is_final

    files_stay = projects.all_changes(before.projects, (id, was, now) => {
      file = was?.protocol?.file else return true
      now?.is_current(file.sha256) == true or earlier_files.has((id, file.sha256))
    })
      and earlier_files.all_changes(
        before.earlier_files,
        (key, _, now) => now is not none or projects.get(key.0)?.is_current(key.1) == true,
      )

    kept_files_stay = tx.keeps_rule("a project keeps every file that it has had", files_stay)
    proved require kept_files_stay

    own_files = earlier_files.all_changes(before.earlier_files, (key, _, now) => {
      file = now else return true
      file.sha256 == key.1 and before.projects.get(key.0)?.protocol?.file == file
    })

    kept_own_files = tx.keeps_rule("a project keeps only files that it has had", own_files)
    proved require kept_own_files

    same_names = projects.all_changes(before.projects, (_, was, now) => {
      earlier = was else return true
      later = now else return true
      later.title == earlier.title
        and later.student == earlier.student
        and later.registered_by() == earlier.registered_by()
    })

    kept_same_names =
      tx.keeps_rule("a project's title, student and first teacher never change", same_names)
    proved require kept_same_names

    by_board = projects.all_changes(before.projects, (_, was, now) => {
      project = now else return true
      Board.all.all(board => before.is_by_board(tx.user_id, board, was, project))
    })

    kept_by_board = tx.keeps_rule("only a board's reviewers decide for it", by_board)
    proved require kept_by_board

    stands = projects.all_changes(before.projects, (_, was, now) => {
      earlier = was else return true
      later = now else return true
      Board.all.all(board => keeps_send_back(tx.user_id, board, earlier, later))
    })

    kept_stands = tx.keeps_rule("a send-back stands against the board's other reviewers", stands)
    proved require kept_stands

    wakes = projects.all_changes(before.projects, (_, was, now) => Board.all.all(board => {
      is_queued = was?.standing(board) == :pending or now?.standing(board) == :pending
      not is_queued
        or is_recopied(was, now)
        or after.queue_version(board) > before.queue_version(board)
    }))

    kept_wakes = tx.keeps_rule("a change to a board's queue wakes its reviewers", wakes)
    proved require kept_wakes

    by_organizer = seats.all_changes(before.seats, (_, _, _) => tx.role >= organizer_role)
    tx.guard_rule("only the organizer says who sits on a board", by_organizer)

    within_quota = projects.all_new_values(
      before.projects,
      project => project.teacher_id,
      id => projects.count_by(it => it.teacher, id) <= max_projects_per_teacher,
    )
    tx.guard_rule(
      "a teacher's projects are limited",
      within_quota,
      message: "You have too many projects.",
    )

    within_day = tallies.all_new_values(
      before.tallies,
      tally => tally.changes,
      changes => changes <= max_changes_per_day,
    )
    tx.guard_rule(
      "a person's changes in a day are limited",
      within_day,
      message: "You have made too many changes. Try again tomorrow.",
    )

    entries_stay = entries.all_old_rows(before.history, _ => false)
    kept_entries_stay = tx.keeps_rule("no entry is ever altered or lost", entries_stay)
    proved require kept_entries_stay

    // A project has only one next number, so a change can't add two entries to its history.
    entries_true = entries.all_changes(before.history, (key, _, now) => {
      entry = now else return true
      project = projects.get(key.0) else return false
      key.1 == before.next_number(key.0)
        and entry.by_id == tx.user_id
        and entry.at == tx.now
        and entry.is_true_of(before.projects.get(key.0), project)
    })

    kept_entries_true = tx.keeps_rule("a new entry is true, and comes next", entries_true)
    proved require kept_entries_true

    // Every decision is an entry, by the rules on either side of this one. `by_board` has kept out
    // the teacher who has the project now.
    by_outsider = entries.all_changes(before.history, (key, _, now) => {
      entry = now else return true
      entry.act is not :decided(_) or not before.is_old_teacher(tx.user_id, key.0)
    })

    kept_by_outsider = tx.keeps_rule("nobody decides on a project that was theirs", by_outsider)
    proved require kept_by_outsider

    // Keep this one last, since most tests in state.tests break it, and look for an earlier one.
    is_recorded = projects.all_changes(
      before.projects,
      (id, was, now) => is_recopied(was, now)
        or entries.count_under(id) > before.history.count_under(id),
    )
    kept_is_recorded = tx.keeps_rule("each change to a project is in its history", is_recorded)
    proved require kept_is_recorded
  }
}

// Whether `user_id` may take a project from `was` to `now`, leaving aside its decisions and
// handovers.
fn is_by_teacher(user_id: Str, was: Project?, now: Project?) -> Bool {
  earlier = was else return now?.teacher_id == user_id
  later = now else return earlier.teacher_id == user_id
  is_same_plan = later.flags == earlier.flags
    and later.protocol == earlier.protocol
    and later.is_withdrawn == earlier.is_withdrawn
  is_same_plan or earlier.teacher_id == user_id
}

// Whether all that happened is that the current file was sent again.
fn is_recopied(was: Project?, now: Project?) -> Bool {
  was is some(earlier) and now is some(later) and later.has_only_new_copy(earlier)
}

fn has_same_review(was: Project, now: Project) -> Bool {
  now.flags == was.flags
    and now.protocol == was.protocol
    and now.decisions == was.decisions
    and now.status() == was.status()
}

// A decision comes into force only by one of the board's reviewers, and otherwise ends only when
// its file is replaced.
fn State.is_by_board(self, user_id: Str, board: Board, was: Project?, now: Project) -> Bool {
  earlier = was?.decision_in_force(board)
  later = now.decision_in_force(board) else {
    return if earlier is some(ended) { not now.is_current(ended.sha256) } else { true }
  }

  is_by_reviewer =
    later.reviewer_id == user_id and @sits_on(board, user_id) and user_id != now.teacher_id
  earlier == some(later) or is_by_reviewer
}

// A send-back is lifted only by its author, or by a different file.
fn keeps_send_back(user_id: Str, board: Board, was: Project, now: Project) -> Bool {
  earlier = was.decision_in_force(board) else return true
  earlier.verdict is not :send_back
    or earlier.reviewer_id == user_id
    or not now.is_current(earlier.sha256)
    or now.decision_in_force(board) == some(earlier)
}

// ## Projects

pub fn State.add_project(edit self, tx: Tx, id: Str, project: Project) {
  @projects.insert(id, project)
  @add_entry(tx, id, project, :registered)
}

// Saves a project as `act` has left it, and records that in its history.
pub fn State.save_project(edit self, tx: Tx, id: Str, project: Project, act: Act) {
  was = @projects.get(id) else panic("only a project that was found is saved")

  // To the store, the same flags in another order would be a change.
  if was != project { @replace_project(id, was, project) }

  // A decision that repeats the last in the same instant changes nothing, but is still an entry.
  is_changed = was != project and not project.has_only_new_copy(was)
  if is_changed or act is :decided(_) { @add_entry(tx, id, project, act) }
}

fn State.replace_project(edit self, id: Str, was: Project, now: Project) {
  @projects.put(id, now)
  file = was.protocol?.file else return
  current = now.protocol?.file else panic("a protocol is never taken away")
  if current == file { return }

  // The new copy takes the place of any older one, so that the file counts once toward a quota.
  @earlier_files.remove((id, current.sha256))
  if current.sha256 != file.sha256 { @earlier_files.put((id, file.sha256), file) }
}

fn State.next_number(self, id: Str) -> Int { @history.count_under(id) + 1 }

fn State.add_entry(edit self, tx: Tx, id: Str, project: Project, act: Act) {
  author = tx.members.get(tx.user_id) else panic("only a member changes a project")
  @history.insert((id, @next_number(id)), Entry {
    at: tx.now,
    by_id: tx.user_id,
    by: author.name,
    act,
    flags: project.flags,
    sha256: project.protocol?.file.sha256,
    status: project.status(),
  })
}

// A person's day begins with their first change, and ends early if the clock is set back past that.
fn State.add_to_tally(edit self, person_id: Str, now: Moment, changes: Int) {
  var tally = @tallies.get(person_id) else Tally { since: now }
  if now < tally.since or now >= tally.since + 24h { tally = Tally { since: now } }
  tally.changes += changes
  @tallies.put(person_id, tally)
}

// Raises the version of each queue that a project has joined, left or changed in since `before`.
fn State.wake_queues(edit self, before: State) {
  claim identical(self, State { ..old self, queue_versions: @queue_versions })
  claim every board: Board {
    @queue_version(board)
      == (old self).queue_version(board)
        + if has_same_queue(board, before.projects, @projects) { 0 } else { 1 }
  }

  for board in Board.all {
    if not has_same_queue(board, before.projects, @projects) {
      @queue_versions.put(board.name, @queue_version(board) + 1)
    }
  }
}

fn has_same_queue(board: Board, before: Projects, after: Projects) -> Bool {
  // The proof of the rule on waking is only found reliably with this spelled out.
  claim if result and after.has_same_origin(before) {
    every id: Text {
      (was, now) = (before.row(id), after.row(id))
      was == now
        or is_recopied(was, now)
        or (was?.waits_for(board) != true and now?.waits_for(board) != true)
    }
  }

  after.all_changes(
    before,
    (_, was, now) => is_recopied(was, now)
      or (was?.standing(board) != :pending and now?.standing(board) != :pending),
  )
}

// ## Handovers

// What the claims mean by "a handover from this teacher has to move this project".
spec fn State.moves(self, from_id: Text, id: Text) -> Bool {
  @projects.row(id) is some(project) and project.teacher_id == from_id and not project.is_withdrawn
}

// And by "since `before`, just these projects have changed, and only in their teacher". Without
// `has_same_origin`, a proof wouldn't know that `all_changes` finds each of them.
spec fn State.has_moved(self, before: State, to_id: Text, ids: [Text]) -> Bool {
  @projects.has_same_origin(before.projects) and every id: Text {
    if ids.has(id) {
      before.projects.row(id) is some(was)
        and @projects.row(id) is some(now)
        and now.is_handed(was, to_id)
    } else {
      identical(@projects.row(id), before.projects.row(id))
    }
  }
}

spec fn State.entry_count(self, id: Text) -> Int { @history.count_in(:under(id)) }

// And by "just these projects have gained an entry, which is true and comes next".
spec fn State.has_recorded(self, before: State, tx: Tx, ids: [Text]) -> Bool {
  every id: Text {
    @entry_count(id) == before.entry_count(id) + if ids.has(id) { 1 } else { 0 }
  }
    and every key: (Text, Int) {
      if ids.has(key.0) and key.1 == before.entry_count(key.0) + 1 {
        before.history.row(key) is none
          and @history.row(key) is some(entry)
          and @projects.row(key.0) is some(now)
          and entry.by_id == tx.user_id
          and entry.at == tx.now
          and entry.is_true_of(before.projects.row(key.0), now)
      } else {
        identical(@history.row(key), before.history.row(key))
      }
    }
}

fn State.move_project(edit self, tx: Tx, id: Str, handover: Handover) {
  proved require @moves(handover.from_id, id) and handover.from_id != handover.to_id

  claim identical(self, State { ..old self, projects: @projects, history: @history })
  claim @has_moved(old self, handover.to_id, [id])
  claim @has_recorded(old self, tx, [id])

  var project = @projects.get(id) else panic("only a project that was found is moved")
  project.hand_to(handover.to_id)
  @projects.put(id, project)
  @add_entry(tx, id, project, :handed_over(handover))
}

// Whether the project has ever been handed over from this person.
pub fn State.is_old_teacher(self, person_id: Str, id: Str) -> Bool {
  @history.count_by(it => it.old_teacher, (id, person_id)) > 0
}

// Passes a teacher's projects to another, and returns their ids, oldest first. Those that are
// withdrawn stay, since they never change.
pub fn State.hand_over(edit self, tx: Tx, handover: Handover) -> List<Text> {
  require handover.from_id != handover.to_id

  claim identical(self, State { ..old self, projects: @projects, history: @history })
  claim succeeds
    == (tx.role >= organizer_role and @projects.count_by(it => it.teacher, handover.to_id) <= 1_000)
  claim if succeeds {
    every id: Text { result.has(id) == (old self).moves(handover.from_id, id) }
  }

  claim if succeeds {
    @has_moved(old self, handover.to_id, result) and @has_recorded(old self, tx, result)
  }

  if tx.role < organizer_role { fail error.forbidden() }
  var moved = List<Text>()
  ids = @projects.all_with_key(it => it.teacher, handover.from_id).keys()
  for done, id in ids {
    invariant identical(self, State { ..old self, projects: @projects, history: @history })
    invariant every other: Text {
      moved.has(other) == (ids[..done].has(other) and (old self).moves(handover.from_id, other))
    }

    invariant @has_moved(old self, handover.to_id, moved)
    invariant @has_recorded(old self, tx, moved)

    project = @projects.get(id) else panic("an index has only rows that are there")
    if project.is_withdrawn { continue }
    @move_project(tx, id, handover)
    moved.push(id)
  }

  // The rules would refuse this too, but would tell the organizer that she has too many herself.
  if @projects.count_by(it => it.teacher, handover.to_id) > max_projects_per_teacher {
    fail error.conflict("the new teacher would have too many projects")
  }

  moved
}

// ## Boards

// This rises with each change to the board's queue, or to a project in it.
pub fn State.queue_version(self, board: Board) -> Int { @queue_versions.get(board.name) else 0 }

pub fn State.sits_on(self, board: Board, person_id: Str) -> Bool {
  @seats.has((board.name, person_id))
}

pub fn State.reviewers_of(self, board: Board) -> List<Text> {
  claim every person_id: Text { result.has(person_id) == @sits_on(board, person_id) }

  @seats.all().under(board.name).keys().map(((_, id)) => id)
}

pub fn State.seat(edit self, board: Board, person_id: Str) {
  @seats.put((board.name, person_id), Seat {})
}

pub fn State.unseat(edit self, board: Board, person_id: Str) {
  @seats.remove((board.name, person_id))
}
