// The routes with which teachers look after their projects.
import json { Json }
import server/http { Created, Reply, Request, Response, SignedIn }
import server/verbs { Verbs }
import ./hazards { Hazard }
import ./project { Name, Project, Status }
import ./state { Filter, check_still_visible, database }
import ./views { EntryView, Page, PageSize, Paging, ProjectView }

pub fn add_routes(edit router: http.Router<Text>) {
  router.read("GET /projects", list)
  router.read("GET /projects/:id", show)
  router.read("GET /projects/:id/history", list_history)
  router.write("POST /projects", create)
  router.write("PUT /projects/:id/hazards", set_hazards)
  router.write("DELETE /projects/:id", withdraw)
}

data Wanted is http.Query {
  status: Status?,
  dropped: Bool = false,
  from: Text = "",
  limit: PageSize = 50,
}

fn list(caller: SignedIn<Text>, request: Request, wanted: Wanted) -> Page<ProjectView> {
  filter = Filter { status: wanted.status, dropped: wanted.dropped }
  database.read(
    request,
    state => views.of_page(state.projects_for(caller, filter, wanted.from, wanted.limit)),
  )
}

fn show(caller: SignedIn<Text>, request: Request, id: Str) -> ProjectView {
  database.read(request, state => views.of_project(id, state.project_for(caller, id)))
}

fn list_history(
  caller: SignedIn<Text>,
  request: Request,
  id: Str,
  paging: Paging,
) -> Page<EntryView> {
  database.read(
    request,
    state => views.of_history(state.history_for(caller, id, paging.from, paging.limit)),
  )
}

// `hazards` has no default, so that a client can't skip a review by forgetting it.
data NewProject is Json { title: Name, student: Name, hazards: List<Hazard> }
data Registered is Json { id: Text }

fn create(caller: SignedIn<Text>, request: Request, new: NewProject) -> Response {
  response = database.write(request, caller, (state, tx) => {
    id = tx.new_id()
    project = Project(tx.user_id, new.title, new.student, Set.of(new.hazards))
    state.add_project(tx, id, project)
    Created(views.of_project(id, project)).respond()
  })

  // Only the first reply says which project a repeat is about.
  if response.is_repeat and response.status == 201 {
    body = response.bytes()?.utf8() else panic("a 201 has a body")
    first = json.try_decode<Registered>(body) else panic("a 201 shows the project")
    check_still_visible(request, caller, first.id)
  }

  response
}

data NewHazards is Json { hazards: List<Hazard> }

fn set_hazards(caller: SignedIn<Text>, request: Request, id: Str, new: NewHazards) -> Response {
  check_still_visible(request, caller, id)
  database.write(request, caller, (state, tx) => {
    var project = state.own_project(caller, tx, id)
    project.set_flags(Set.of(new.hazards))
    state.save_project(tx, id, project, :flags_changed)
    http.json_of(200, views.of_project(id, project))
  })
}

fn withdraw(caller: SignedIn<Text>, request: Request, id: Str) -> Response {
  database.write(request, caller, (state, tx) => {
    var project = state.own_project(caller, tx, id)
    project.withdraw()
    state.save_project(tx, id, project, :withdrawn)
    http.empty(204)
  })
}
