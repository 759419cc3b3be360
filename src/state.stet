// The stored data, and the rules that every change to it has to follow.
part access

import error
import server/http { SignedIn }
import server/saved_state { Tx }
import server/store
import ./hazards { Board }
import ./project { Project }

// Teachers and reviewers have role 0.
pub const organizer_role = 1

const max_projects_per_teacher = 1_000

pub data ProjectIndexes { teacher: store.Index<Text> }

pub ProjectIndexes is store.Indexes<Text, Project> {
  fn add_keys(edit self, _id: Text, project: Project) { @teacher.add(project.teacher_id) }
}

pub data Seat {}

pub type State {
  projects: store.Table<Text, Project, store.InMemory, ProjectIndexes> = store.Table(),
  // by the board's name and the reviewer's id
  seats: store.Table<(Text, Text), Seat> = store.Table(),
}

pub State is store.Tables

pub const database = saved_state.Database<State>.new()

pub State is saved_state.Stored {
  keeps_members = true
  keeps_jobs = true
  keeps_files = true

  fn rules(before: State, after: State, edit tx: Tx) {
    State { projects, seats } = after  // A new table won't compile until it's listed here.

    only_own = projects.all_changes(before.projects, (_, old_project, new_project) => {
      (old_project?.teacher_id else tx.user_id) == tx.user_id
        and (new_project?.teacher_id else tx.user_id) == tx.user_id
    })

    tx.guard_rule("only its teacher changes a project", only_own)

    by_organizer = seats.all_changes(before.seats, (_, _, _) => tx.role >= organizer_role)
    tx.guard_rule("only the organizer says who sits on a board", by_organizer)

    within_quota = projects.all_new_values(
      before.projects,
      project => project.teacher_id,
      id => projects.count_by(it => it.teacher, id) <= max_projects_per_teacher,
    )
    tx.guard_rule(
      "a teacher's projects are limited",
      within_quota,
      message: "You have too many projects.",
    )
  }
}

pub fn State.save_project(edit self, id: Str, take project: Project) { @projects.put(id, project) }

pub fn State.sits_on(self, board: Board, person_id: Str) -> Bool {
  @seats.has((board.name, person_id))
}

pub fn State.reviewers_of(self, board: Board) -> List<Text> {
  @seats.all().under(board.name).keys().map(((_, id)) => id)
}

pub fn State.seat(edit self, board: Board, person_id: Str) {
  @seats.put((board.name, person_id), Seat {})
}

pub fn State.unseat(edit self, board: Board, person_id: Str) {
  @seats.remove((board.name, person_id))
}
