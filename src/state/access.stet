// Who may see and do what. State's tables are private, so these are a route's only ways to a
// project.
//
// Inside a change, `caller.id` and `tx.user_id` are the same person, but a proof doesn't know that.
// The store's rules speak of `tx.user_id`, so that's who is checked here for a change.
part of state

// Who may see a project, flag by flag, for the claims below.
spec fn State.is_involved(self, person_id: Str, role: Int, project: Project) -> Bool {
  role >= organizer_role or project.teacher_id == person_id or any hazard: Hazard {
    not project.is_withdrawn
      and project.flags.has(hazard)
      and @seats.row((hazard.board.name, person_id)) is not none
  }
}

spec fn State.shows(self, person_id: Str, role: Int, id: Str) -> Bool {
  @projects.row(id) is some(project) and @is_involved(person_id, role, project)
}

fn State.may_see(self, person_id: Str, role: Int, project: Project) -> Bool {
  claim result == @is_involved(person_id, role, project)

  role >= organizer_role
    or project.teacher_id == person_id
    or Board.all.any(board => project.requires(board) and @sits_on(board, person_id))
}

pub fn State.project_seen_by(self, person_id: Str, role: Int, id: Str) -> Project? {
  claim if @shows(person_id, role, id) {
    identical(result, @projects.row(id))
  } else {
    result is none
  }

  project = try @projects.get(id)
  if @may_see(person_id, role, project) { project } else { none }
}

pub fn State.teacher_of(self, id: Str) -> Text? { @projects.get(id)?.teacher_id }

// A project that the caller may not see gets 404, as if it didn't exist.
pub fn State.project_for(self, caller: SignedIn<Text>, id: Str) -> Project {
  claim succeeds == @shows(caller.id, caller.role, id)
  claim if succeeds { identical(@projects.row(id), some(result)) }

  error.found(@project_seen_by(caller.id, caller.role, id))
}

// A repeat under an idempotency key is sent its first reply without running the change, and the
// caller may have lost sight of the project since. So a write whose reply shows one calls this too.
pub fn check_still_visible(request: Request, caller: SignedIn<Text>, id: Str) {
  _ = database.read(request, state => state.project_for(caller, id))
}

// Returns a project for its teacher to change.
pub fn State.own_project(self, caller: SignedIn<Text>, tx: Tx, id: Str) -> Project {
  claim succeeds
    == (@shows(caller.id, caller.role, id)
      and @projects.row(id)?.teacher_id == tx.user_id
      and @projects.row(id)?.is_withdrawn == false)
  claim if succeeds { identical(@projects.row(id), some(result)) }

  project = @project_for(caller, id)
  if project.teacher_id != tx.user_id { fail error.forbidden(code: "not_its_teacher") }
  if project.is_withdrawn {
    fail error.conflict("the project was withdrawn", code: "withdrawn")
  }

  project
}

// Returns a project for the caller to decide on, for this board. Anyone who is or was its teacher
// hears that first, whether or not they have a seat.
pub fn State.project_to_review(
  self,
  caller: SignedIn<Text>,
  tx: Tx,
  id: Str,
  board: Board,
) -> Project {
  spec is_eligible = @shows(caller.id, caller.role, id)
    and @projects.row(id)?.teacher_id != tx.user_id
    and @seats.row((board.name, tx.user_id)) is not none

  // A claim can't read the history's index, which is on disk, so this goes by what was found there.
  claim if succeeds {
    is_eligible
      and State.is_old_teacher(person_id: tx.user_id, id: id) returned false
      and identical(@projects.row(id), some(result))
  } else {
    not is_eligible or State.is_old_teacher(person_id: tx.user_id, id: id) returned true
  }

  project = @project_for(caller, id)
  if project.teacher_id == tx.user_id or @is_old_teacher(tx.user_id, id) {
    fail error.forbidden("you can't review your own project", code: "own_project")
  }

  @check_seat(board, tx.user_id)
  project
}

// Returns the file with this hash, if it's the project's current one or one that it had before.
pub fn State.file_for(self, caller: SignedIn<Text>, id: Str, sha256: Str) -> File? {
  claim succeeds == @shows(caller.id, caller.role, id)
  claim if succeeds {
    current = @projects.row(id)?.protocol?.file
    result == if current?.sha256 == sha256 { current } else { @earlier_files.row((id, sha256)) }
  }

  project = @project_for(caller, id)
  if project.is_current(sha256) { project.protocol?.file } else { @earlier_files.get((id, sha256)) }
}

// Returns a page of the project's history, oldest first, with each entry's number.
pub fn State.history_for(
  self,
  caller: SignedIn<Text>,
  id: Str,
  from: Str,
  limit: Int,
) -> store.Page<(Int, Entry)> {
  claim succeeds == @shows(caller.id, caller.role, id)
  claim if succeeds {
    every (number, entry) in result.items { identical(@history.row((id, number)), some(entry)) }
  }

  _ = @project_for(caller, id)
  @history.all().under(id).page(from, limit, (key, entry) => (key.1, entry))
}

// Which projects a list is asked for. `dropped` asks for those with a dropped objection.
pub data Filter { status: Status?, dropped: Bool }

spec fn Filter.asks_for(self, project: Project) -> Bool {
  (@status is none or @status == project.status())
    and (not @dropped or any board: Board { project.has_dropped(board) })
    and (not project.is_withdrawn or @status == :withdrawn or @dropped)
}

fn Filter.keeps(self, project: Project) -> Bool {
  if @dropped and project.dropped_objections().is_empty() { return false }
  wanted = @status else return @dropped or not project.is_withdrawn
  project.status() == wanted
}

// Returns a page of the projects that the caller may see and the filter keeps, oldest first, each
// with its id.
pub fn State.projects_for(
  self,
  caller: SignedIn<Text>,
  filter: Filter,
  from: Str,
  limit: Int,
) -> store.Page<(Text, Project)> {
  claim every (id, project) in result.items {
    identical(@projects.row(id), some(project))
      and @is_involved(caller.id, caller.role, project)
      and filter.asks_for(project)
  }

  @projects.all().page(from, limit, (id, project) => {
    // A proof doesn't know which rows are on which page, so this says that none is passed over.
    claim (result is not none)
      == (@is_involved(caller.id, caller.role, project) and filter.asks_for(project))

    is_wanted = filter.keeps(project)
    if is_wanted and @may_see(caller.id, caller.role, project) { some((id, project)) } else { none }
  })
}

fn State.check_seat(self, board: Board, person_id: Str) {
  claim succeeds == (@seats.row((board.name, person_id)) is not none)

  if not @sits_on(board, person_id) { fail error.forbidden(code: "not_on_board") }
}

type Walk = store.Iter<Text, Project, store.InMemory, store.ByIndex<(Text, Moment)>>

inline fn State.walk_queue(self, board: Board) -> Walk {
  @projects.all_by(it => it.queue).under(board.name)
}

// A proof doesn't know which rows are on which page, so these claims are about the whole walk that
// `queue_for` pages through. Only the prover needs this function.
pub fn State.whole_queue(self, board: Board) -> List<Text> {
  claim every id in result {
    @projects.row(id) is some(project) and project.waits_for(board)
  }

  claim every id: Text {
    if @projects.row(id) is some(project) and project.waits_for(board) { result.has(id) }
  }

  @walk_queue(board).keys()
}

// Returns a page of the projects that wait for this board, starting with the oldest upload.
pub fn State.queue_for(
  self,
  caller: SignedIn<Text>,
  board: Board,
  from: Str,
  limit: Int,
) -> store.Page<(Text, Project)> {
  claim succeeds == (@seats.row((board.name, caller.id)) is not none)
  claim if succeeds {
    every (id, project) in result.items {
      identical(@projects.row(id), some(project))
        and project.waits_for(board)
        and @is_involved(caller.id, caller.role, project)
    }
  }

  @check_seat(board, caller.id)
  @walk_queue(board).page(from, limit, (id, project) => {
    claim (result is not none) == project.waits_for(board)

    // Every row of the walk passes this, but a proof of a page doesn't know that.
    if project.standing(board) is :pending { some((id, project)) } else { none }
  })
}
