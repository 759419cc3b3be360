// Who may see and do what. State's tables are private, so these are a route's only ways to a
// project.
part of state

// Who may see a project, flag by flag, for the claims below.
spec fn State.is_involved(self, person_id: Str, role: Int, project: Project) -> Bool {
  role >= organizer_role or project.teacher_id == person_id or any hazard: Hazard {
    project.flags.has(hazard) and @seats.row((hazard.board.name, person_id)) is not none
  }
}

fn State.may_see(self, person_id: Str, role: Int, project: Project) -> Bool {
  claim result == @is_involved(person_id, role, project)

  role >= organizer_role
    or project.teacher_id == person_id
    or Board.all.any(board => project.requires(board) and @sits_on(board, person_id))
}

pub fn State.project_seen_by(self, person_id: Str, role: Int, id: Str) -> Project? {
  claim if result is some(seen) { @is_involved(person_id, role, seen) }

  project = try @projects.get(id)
  if @may_see(person_id, role, project) { project } else { none }
}

// A project that the caller may not see gets 404, as if it didn't exist.
pub fn State.project_for(self, caller: SignedIn<Text>, id: Str) -> Project {
  error.found(@project_seen_by(caller.id, caller.role, id))
}

// Returns a project for its teacher to change.
pub fn State.own_project(self, caller: SignedIn<Text>, tx: Tx, id: Str) -> Project {
  project = @project_for(caller, id)
  if project.teacher_id != tx.user_id { fail error.forbidden(code: "not_its_teacher") }
  project
}

// Returns a page of the projects that the caller may see, oldest first, each with its id. With a
// `status`, it has only those in that status.
pub fn State.projects_for(
  self,
  caller: SignedIn<Text>,
  status: Status?,
  from: Str,
  limit: Int,
) -> store.Page<(Text, Project)> {
  claim every item in result.items { @is_involved(caller.id, caller.role, item.1) }

  @projects.all().page(from, limit, (id, project) => {
    is_wanted = status is none or status == project.status()
    if is_wanted and @may_see(caller.id, caller.role, project) { some((id, project)) } else { none }
  })
}

pub fn State.check_seat(self, board: Board, person_id: Str) {
  if not @sits_on(board, person_id) { fail error.forbidden(code: "not_on_board") }
}

// Returns a page of the projects that wait for this board, starting with the oldest upload.
pub fn State.queue_for(
  self,
  caller: SignedIn<Text>,
  board: Board,
  from: Str,
  limit: Int,
) -> store.Page<(Text, Project)> {
  claim if succeeds {
    every item in result.items { @is_involved(caller.id, caller.role, item.1) }
  }

  @check_seat(board, caller.id)
  @projects.all_by(it => it.queue).under(board.name).page(from, limit, (id, project) => {
    if @may_see(caller.id, caller.role, project) { some((id, project)) } else { none }
  })
}
