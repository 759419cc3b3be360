// The stored data, and the rules that every change to it has to follow.
part state/access, state/privacy
part state/handovers, state/queues, state/saving, state/seats, state/tallies

import error
import server/attachments { File }
import server/http { Request, SignedIn }
import server/saved_state { Tx }
import server/store
import ./hazards { Board, Hazard }
import ./history { Act, Entry, Handover }
import ./notices
import ./project { Project, Status }

// Teachers and reviewers have role 0.
pub const organizer_role = 1

const max_projects_per_teacher = 1_000

// `queue` has the projects that wait for each board, by the board's name and the time of upload.
pub data ProjectIndexes { teacher: store.Index<Text>, queue: store.Index<(Text, Moment)> }

pub ProjectIndexes is store.Indexes<Text, Project> {
  fn add_keys(edit self, _id: Text, project: Project) {
    @teacher.add(project.teacher_id)

    // A proof can't follow a loop here. If a board is left out, a claim on `whole_queue` fails.
    @enqueue(:human_subjects, project)
    @enqueue(:animal_care, project)
    @enqueue(:scientific_review, project)
  }
}

fn ProjectIndexes.enqueue(edit self, board: Board, project: Project) {
  protocol = project.protocol else return
  if project.standing(board) is :pending { @queue.add((board.name, protocol.uploaded_at)) }
}

type Projects = store.Table<Text, Project, store.InMemory, ProjectIndexes>

// `old_teacher` has each handover, by the project's id and that of the teacher who gave it up.
pub data HistoryIndexes { old_teacher: store.Index<(Text, Text)> }

pub HistoryIndexes is store.Indexes<(Text, Int), Entry> {
  fn add_keys(edit self, key: (Text, Int), entry: Entry) {
    if entry.act is :handed_over(handover) { @old_teacher.add((key.0, handover.from_id)) }
  }
}

pub data Seat {}

// How many changes to projects someone has made in the day that began at `since`.
data Tally { since: Moment, changes: Int = 0 }

pub type State {
  projects: Projects = store.Table(),
  // by the project's id and the entry's number. It only grows, so it's kept out of memory.
  history: store.Table<(Text, Int), Entry, store.OnDisk, HistoryIndexes> = store.Table(),
  // each file that a revision has replaced, by the project's id and the file's hash
  earlier_files: store.Table<(Text, Text), File> = store.Table(),
  // by the board's name and the reviewer's id
  seats: store.Table<(Text, Text), Seat> = store.Table(),
  queue_versions: store.Table<Text, Int> = store.Table(),  // by the board's name
  tallies: store.Table<Text, Tally> = store.Table(),       // by the person's id
}

pub State is store.Tables

pub const database = saved_state.Database<State>.new()

pub State is saved_state.Stored {
  keeps_members = true
  keeps_jobs = true
  keeps_files = true

  // The store calls this for every change, so no route or job can forget to.
  fn add_to_change(before: State, edit after: State, edit tx: Tx) {
    _ = after.projects.all_changes(before.projects, (id, was, now) => {
      project = now else return true  // The rules refuse a change that removes one.
      notices.queue(after, edit tx, id, was, project)
      notices.queue_for_organizers(edit tx, id, was, project)
      true
    })

    after.wake_queues(before)
    changes = after.history.size() - before.history.size()
    if changes > 0 { after.add_to_tally(tx.user_id, tx.now, changes) }
  }

  fn rules(before: State, after: State, edit tx: Tx) {
    // A new table won't compile until it's listed here.
    State { projects, history: entries, earlier_files, seats, queue_versions: _, tallies } = after

    by_teacher =
      projects.all_changes(before.projects, (_, was, now) => is_by_teacher(tx.user_id, was, now))
    kept_by_teacher = tx.keeps_rule(
      "only its teacher changes a project's flags or file, or withdraws it",
      by_teacher,
    )
    proved require kept_by_teacher

    // The rules on entries see to it that such a change is recorded as a handover.
    handed_by_organizer = projects.all_changes(before.projects, (_, was, now) => {
      earlier = was else return true
      later = now else return true
      later.teacher_id == earlier.teacher_id or tx.role >= organizer_role
    })

    kept_handed_by_organizer =
      tx.keeps_rule("only the organizer hands a project over", handed_by_organizer)
    proved require kept_handed_by_organizer

    only_teacher_moves = projects.all_changes(before.projects, (_, was, now) => {
      earlier = was else return true
      later = now else return true
      later.teacher_id == earlier.teacher_id or has_same_review(earlier, later)
    })

    kept_only_teacher_moves =
      tx.keeps_rule("a handover changes no flags, file, decisions or status", only_teacher_moves)
    proved require kept_only_teacher_moves

    none_removed = projects.all_changes(before.projects, (_, _, now) => now is not none)
    kept_none_removed = tx.keeps_rule("no project is ever removed", none_removed)
    proved require kept_none_removed

    is_final = projects.all_old_rows(before.projects, project => not project.is_withdrawn)
    kept_is_final = tx.keeps_rule("a withdrawn project never changes", is_final)
    proved require kept_is_final

    files_stay = projects.all_changes(before.projects, (id, was, now) => {
      file = was?.protocol?.file else return true
      now?.is_current(file.sha256) == true or earlier_files.has((id, file.sha256))
    })
      and earlier_files.all_changes(
        before.earlier_files,
        (key, _, now) => now is not none or projects.get(key.0)?.is_current(key.1) == true,
      )

    kept_files_stay = tx.keeps_rule("a project keeps every file that it has had", files_stay)
    proved require kept_files_stay

    own_files = earlier_files.all_changes(before.earlier_files, (key, _, now) => {
      file = now else return true
      file.sha256 == key.1 and before.projects.get(key.0)?.protocol?.file == file
    })

    kept_own_files = tx.keeps_rule("a project keeps only files that it has had", own_files)
    proved require kept_own_files

    same_names = projects.all_changes(before.projects, (_, was, now) => {
      earlier = was else return true
      later = now else return true
      later.title == earlier.title
        and later.student == earlier.student
        and later.registered_by() == earlier.registered_by()
    })

    kept_same_names =
      tx.keeps_rule("a project's title, student and first teacher never change", same_names)
    proved require kept_same_names

    by_board = projects.all_changes(before.projects, (_, was, now) => {
      project = now else return true
      Board.all.all(board => before.is_by_board(tx.user_id, board, was, project))
    })

    kept_by_board = tx.keeps_rule("only a board's reviewers decide for it", by_board)
    proved require kept_by_board

    stands = projects.all_changes(before.projects, (_, was, now) => {
      earlier = was else return true
      later = now else return true
      Board.all.all(board => keeps_send_back(tx.user_id, board, earlier, later))
    })

    kept_stands = tx.keeps_rule("a send-back stands against the board's other reviewers", stands)
    proved require kept_stands

    wakes = projects.all_changes(before.projects, (_, was, now) => Board.all.all(board => {
      is_queued = was?.standing(board) == :pending or now?.standing(board) == :pending
      not is_queued
        or is_recopied(was, now)
        or after.queue_version(board) > before.queue_version(board)
    }))

    kept_wakes = tx.keeps_rule("a change to a board's queue wakes its reviewers", wakes)
    proved require kept_wakes

    by_organizer = seats.all_changes(before.seats, (_, _, _) => tx.role >= organizer_role)
    tx.guard_rule("only the organizer says who sits on a board", by_organizer)

    within_quota = projects.all_new_values(
      before.projects,
      project => project.teacher_id,
      id => projects.count_by(it => it.teacher, id) <= max_projects_per_teacher,
    )
    tx.guard_rule(
      "a teacher's projects are limited",
      within_quota,
      message: "You have too many projects.",
    )

    within_day = tallies.all_new_values(
      before.tallies,
      tally => tally.changes,
      changes => changes <= max_changes_per_day,
    )
    tx.guard_rule(
      "a person's changes in a day are limited",
      within_day,
      message: "You have made too many changes. Try again tomorrow.",
    )

    entries_stay = entries.all_old_rows(before.history, _ => false)
    kept_entries_stay = tx.keeps_rule("no entry is ever altered or lost", entries_stay)
    proved require kept_entries_stay

    // A project has only one next number, so a change can't add two entries to its history.
    entries_true = entries.all_changes(before.history, (key, _, now) => {
      entry = now else return true
      project = projects.get(key.0) else return false
      key.1 == before.next_number(key.0)
        and entry.by_id == tx.user_id
        and entry.at == tx.now
        and entry.is_true_of(before.projects.get(key.0), project)
    })

    kept_entries_true = tx.keeps_rule("a new entry is true, and comes next", entries_true)
    proved require kept_entries_true

    // Every decision is an entry, by the rules on either side of this one. `by_board` has kept out
    // the teacher who has the project now.
    by_outsider = entries.all_changes(before.history, (key, _, now) => {
      entry = now else return true
      entry.act is not :decided(_) or not before.is_old_teacher(tx.user_id, key.0)
    })

    kept_by_outsider = tx.keeps_rule("nobody decides on a project that was theirs", by_outsider)
    proved require kept_by_outsider

    // Keep this one last, since most tests in state.tests break it, and look for an earlier one.
    is_recorded = projects.all_changes(
      before.projects,
      (id, was, now) => is_recopied(was, now)
        or entries.count_under(id) > before.history.count_under(id),
    )
    kept_is_recorded = tx.keeps_rule("each change to a project is in its history", is_recorded)
    proved require kept_is_recorded
  }
}

// Whether `user_id` may take a project from `was` to `now`, leaving aside its decisions and
// handovers.
fn is_by_teacher(user_id: Str, was: Project?, now: Project?) -> Bool {
  earlier = was else return now?.teacher_id == user_id
  later = now else return earlier.teacher_id == user_id
  is_same_plan = later.flags == earlier.flags
    and later.protocol == earlier.protocol
    and later.is_withdrawn == earlier.is_withdrawn
  is_same_plan or earlier.teacher_id == user_id
}

// Whether all that happened is that the current file was sent again.
fn is_recopied(was: Project?, now: Project?) -> Bool {
  was is some(earlier) and now is some(later) and later.has_only_new_copy(earlier)
}

fn has_same_review(was: Project, now: Project) -> Bool {
  now.flags == was.flags
    and now.protocol == was.protocol
    and now.decisions == was.decisions
    and now.status() == was.status()
}

// A decision comes into force only by one of the board's reviewers, and otherwise ends only when
// its file is replaced.
fn State.is_by_board(self, user_id: Str, board: Board, was: Project?, now: Project) -> Bool {
  earlier = was?.decision_in_force(board)
  later = now.decision_in_force(board) else {
    return if earlier is some(ended) { not now.is_current(ended.sha256) } else { true }
  }

  is_by_reviewer =
    later.reviewer_id == user_id and @sits_on(board, user_id) and user_id != now.teacher_id
  earlier == some(later) or is_by_reviewer
}

// A send-back is lifted only by its author, or by a different file.
fn keeps_send_back(user_id: Str, board: Board, was: Project, now: Project) -> Bool {
  earlier = was.decision_in_force(board) else return true
  earlier.verdict is not :send_back
    or earlier.reviewer_id == user_id
    or not now.is_current(earlier.sha256)
    or now.decision_in_force(board) == some(earlier)
}
