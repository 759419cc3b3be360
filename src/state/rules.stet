// What the store does at every change, and the rules that the change then has to pass. Keep a rule
// apart from the code that it judges, even where the two look alike.
part of state

pub State is saved_state.Stored {
  keeps_members = true
  keeps_jobs = true
  keeps_files = true

  // The store calls this for every change, so no route or job can forget to.
  fn add_to_change(before: State, edit after: State, edit tx: Tx) {
    // The rules see to it that whatever happens to a project is one new entry. They also refuse a
    // change that removes an entry, or adds one for no project.
    _ = after.history.all_changes(before.history, (key, _, added) => {
      entry = added else return true
      now = after.projects.get(key.0) else return true
      was = before.projects.get(key.0)
      notices.queue(after, edit tx, key.0, was, now, entry.act)
      notices.queue_for_organizers(edit tx, key.0, was, now, entry.act)
      true
    })

    after.wake_queues(before)
    changes = after.history.size() - before.history.size()
    if changes > 0 { after.add_to_tally(tx.user_id, tx.now, changes) }
  }

  // A rule is only proved of every route if its `proved require` is in this very function, so each
  // takes its two lines here. What it tests is below, under the same subject.
  fn rules(before: State, after: State, edit tx: Tx) {
    // A new table won't compile until it's listed here.
    State { projects: _, history: _, earlier_files: _, seats: _, queue_versions: _, tallies: _ } =
      after

    // Projects
    var kept = tx.keeps_rule(
      "only its teacher changes a project's flags or file, or withdraws it",
      only_teacher_edits(before, after, tx),
    )
    proved require kept
    kept = tx.keeps_rule("no project is ever removed", projects_stay(before, after))
    proved require kept
    kept = tx.keeps_rule("a withdrawn project never changes", withdrawn_stay_as_is(before, after))
    proved require kept
    kept = tx.keeps_rule(
      "a project's title, student and first teacher never change",
      names_stay(before, after),
    )
    proved require kept

    // Handovers
    kept = tx.keeps_rule(
      "only the organizer hands a project over",
      only_organizer_hands_over(before, after, tx),
    )
    proved require kept
    kept = tx.keeps_rule(
      "a handover changes no flags, file, decisions or status",
      handovers_keep_reviews(before, after),
    )
    proved require kept

    // Files
    kept = tx.keeps_rule("a project keeps every file that it has had", files_stay(before, after))
    proved require kept
    kept = tx.keeps_rule(
      "a project keeps only files that it has had",
      no_foreign_file_is_kept(before, after),
    )
    proved require kept

    // Decisions
    kept = tx.keeps_rule(
      "only a board's reviewers decide for it",
      only_reviewers_decide(before, after, tx),
    )
    proved require kept
    kept = tx.keeps_rule(
      "nobody decides on a project that was theirs",
      no_old_teacher_decides(before, after, tx),
    )
    proved require kept
    kept = tx.keeps_rule(
      "a send-back stands against the board's other reviewers",
      send_backs_stand(before, after, tx),
    )
    proved require kept

    // Boards
    tx.guard_rule(
      "only the organizer says who sits on a board",
      only_organizer_seats(before, after, tx),
    )
    kept = tx.keeps_rule(
      "a change to a board's queue wakes its reviewers",
      changed_queues_wake(before, after),
    )
    proved require kept

    // Limits. A request that's past both is told of the first.
    tx.guard_rule(
      "a teacher's projects are limited",
      within_project_limit(before, after),
      message: "You have too many projects.",
    )
    tx.guard_rule(
      "a person's changes in a day are limited",
      within_daily_limit(before, after),
      message: "You have made too many changes. Try again tomorrow.",
    )

    // History
    kept = tx.keeps_rule("no entry is ever altered or lost", entries_stay(before, after))
    proved require kept
    kept =
      tx.keeps_rule("a new entry is true, and comes next", new_entries_are_true(before, after, tx))
    proved require kept

    // Keep this one last, since most tests in state.tests break it, and look for an earlier one.
    kept = tx.keeps_rule(
      "each change to a project is in its history",
      changes_are_recorded(before, after),
    )
    proved require kept
  }
}

// Whether `rule(was, now)` holds of each project that has changed, other than a new or removed one.
inline fn all_edits(before: State, after: State, rule: fn(Project, Project) -> Bool) -> Bool {
  after.projects.all_changes(before.projects, (_, was, now) => {
    earlier = was else return true
    later = now else return true
    rule(earlier, later)
  })
}

// ## Projects

fn only_teacher_edits(before: State, after: State, tx: Tx) -> Bool {
  after.projects.all_changes(before.projects, (_, was, now) => is_by_teacher(tx.user_id, was, now))
}

// Whether `user_id` may take a project from `was` to `now`, leaving aside its decisions and
// handovers.
fn is_by_teacher(user_id: Str, was: Project?, now: Project?) -> Bool {
  earlier = was else return now?.teacher_id == user_id
  later = now else return earlier.teacher_id == user_id
  is_same_plan = later.flags == earlier.flags
    and later.protocol == earlier.protocol
    and later.is_withdrawn == earlier.is_withdrawn
  is_same_plan or earlier.teacher_id == user_id
}

fn projects_stay(before: State, after: State) -> Bool {
  after.projects.all_changes(before.projects, (_, _, now) => now is not none)
}

fn withdrawn_stay_as_is(before: State, after: State) -> Bool {
  after.projects.all_old_rows(before.projects, project => not project.is_withdrawn)
}

fn names_stay(before: State, after: State) -> Bool {
  all_edits(before, after, (was, now) => {
    now.title == was.title
      and now.student == was.student
      and now.registered_by() == was.registered_by()
  })
}

// ## Handovers

// The rules on history see to it that such a change is recorded as a handover.
fn only_organizer_hands_over(before: State, after: State, tx: Tx) -> Bool {
  all_edits(
    before,
    after,
    (was, now) => now.teacher_id == was.teacher_id or tx.role >= organizer_role,
  )
}

fn handovers_keep_reviews(before: State, after: State) -> Bool {
  all_edits(
    before,
    after,
    (was, now) => now.teacher_id == was.teacher_id or has_same_review(was, now),
  )
}

fn has_same_review(was: Project, now: Project) -> Bool {
  now.flags == was.flags
    and now.protocol == was.protocol
    and now.decisions == was.decisions
    and now.status() == was.status()
}

// ## Files

fn files_stay(before: State, after: State) -> Bool {
  current_ones_stay = after.projects.all_changes(before.projects, (id, was, now) => {
    file = was?.protocol?.file else return true
    now?.is_current(file.sha256) == true or after.earlier_files.has((id, file.sha256))
  })

  current_ones_stay
    and after.earlier_files.all_changes(
      before.earlier_files,
      (key, _, now) => now is not none or after.projects.get(key.0)?.is_current(key.1) == true,
    )
}

fn no_foreign_file_is_kept(before: State, after: State) -> Bool {
  after.earlier_files.all_changes(before.earlier_files, (key, _, now) => {
    file = now else return true
    file.sha256 == key.1 and before.projects.get(key.0)?.protocol?.file == file
  })
}

// ## Decisions

fn only_reviewers_decide(before: State, after: State, tx: Tx) -> Bool {
  after.projects.all_changes(before.projects, (_, was, now) => {
    project = now else return true
    Board.all.all(board => before.is_by_board(tx.user_id, board, was, project))
  })
}

// A decision comes into force only by one of the board's reviewers, and otherwise ends only when
// its file is replaced.
fn State.is_by_board(self, user_id: Str, board: Board, was: Project?, now: Project) -> Bool {
  earlier = was?.decision_in_force(board)
  later = now.decision_in_force(board) else {
    return if earlier is some(ended) { not now.is_current(ended.sha256) } else { true }
  }

  is_by_reviewer =
    later.reviewer_id == user_id and @sits_on(board, user_id) and user_id != now.teacher_id
  earlier == some(later) or is_by_reviewer
}

// `only_reviewers_decide` keeps out the present teacher. This can look at entries alone, since the
// rules on history make every decision one.
fn no_old_teacher_decides(before: State, after: State, tx: Tx) -> Bool {
  after.history.all_changes(before.history, (key, _, now) => {
    entry = now else return true
    entry.act is not :decided(_) or not before.is_old_teacher(tx.user_id, key.0)
  })
}

fn send_backs_stand(before: State, after: State, tx: Tx) -> Bool {
  all_edits(
    before,
    after,
    (was, now) => Board.all.all(board => keeps_send_back(tx.user_id, board, was, now)),
  )
}

// A send-back is lifted only by its author, or by a different file.
fn keeps_send_back(user_id: Str, board: Board, was: Project, now: Project) -> Bool {
  earlier = was.decision_in_force(board) else return true
  earlier.verdict is not :send_back
    or earlier.reviewer_id == user_id
    or not now.is_current(earlier.sha256)
    or now.decision_in_force(board) == some(earlier)
}

// ## Boards

fn only_organizer_seats(before: State, after: State, tx: Tx) -> Bool {
  after.seats.all_changes(before.seats, (_, _, _) => tx.role >= organizer_role)
}

fn changed_queues_wake(before: State, after: State) -> Bool {
  after.projects.all_changes(before.projects, (_, was, now) => Board.all.all(board => {
    is_queued = was?.standing(board) == :pending or now?.standing(board) == :pending
    not is_queued
      or is_same_file_again(was, now)
      or after.queue_version(board) > before.queue_version(board)
  }))
}

// ## Limits

fn within_project_limit(before: State, after: State) -> Bool {
  after.projects.all_new_values(
    before.projects,
    project => project.teacher_id,
    id => after.projects.count_by(it => it.teacher, id) <= max_projects_per_teacher,
  )
}

fn within_daily_limit(before: State, after: State) -> Bool {
  after.tallies.all_new_values(
    before.tallies,
    tally => tally.changes,
    changes => changes <= max_changes_per_day,
  )
}

// ## History

fn entries_stay(before: State, after: State) -> Bool {
  after.history.all_old_rows(before.history, _ => false)
}

// A project has only one next number, so a change can't add two entries to its history.
fn new_entries_are_true(before: State, after: State, tx: Tx) -> Bool {
  after.history.all_changes(before.history, (key, _, now) => {
    entry = now else return true
    project = after.projects.get(key.0) else return false
    key.1 == before.next_number(key.0)
      and entry.by_id == tx.user_id
      and entry.at == tx.now
      and entry.is_true_of(before.projects.get(key.0), project)
  })
}

fn changes_are_recorded(before: State, after: State) -> Bool {
  after.projects.all_changes(
    before.projects,
    (id, was, now) => is_same_file_again(was, now)
      or after.history.count_under(id) > before.history.count_under(id),
  )
}
