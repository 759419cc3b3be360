// The routes with which teachers look after their projects.
import json { Json }
import server/http { Created, Reply, Request, Response, SignedIn }
import server/verbs { Verbs }
import ./hazards { Hazard }
import ./project { Name, Project, Status }
import ./state { Filter, database }
import ./views { Page, PageSize, ProjectView }

pub fn add_routes(edit router: http.Router<Text>) {
  router.read("GET /projects", list)
  router.read("GET /projects/:id", show)
  router.write("POST /projects", create)
  router.write("PUT /projects/:id/hazards", set_hazards)
  router.write("DELETE /projects/:id", withdraw)
}

data Wanted is http.Query { status: Status?, from: Text = "", limit: PageSize = 50 }

fn list(caller: SignedIn<Text>, request: Request, wanted: Wanted) -> Page<ProjectView> {
  filter = Filter { status: wanted.status }
  database.read(
    request,
    state => views.of_page(state.projects_for(caller, filter, wanted.from, wanted.limit)),
  )
}

fn show(caller: SignedIn<Text>, request: Request, id: Str) -> ProjectView {
  database.read(request, state => views.of_project(id, state.project_for(caller, id)))
}

// `hazards` has no default, so that a client can't skip a review by forgetting it.
data NewProject is Json { title: Name, student: Name, hazards: List<Hazard> }

fn create(caller: SignedIn<Text>, request: Request, new: NewProject) -> Response {
  database.write(request, caller, (state, tx) => {
    id = tx.new_id()
    project = Project(tx.user_id, new.title, new.student, Set.of(new.hazards))
    state.add_project(id, project)
    Created(views.of_project(id, project)).respond()
  })
}

data NewHazards is Json { hazards: List<Hazard> }

fn set_hazards(caller: SignedIn<Text>, request: Request, id: Str, new: NewHazards) -> Response {
  database.write(request, caller, (state, tx) => {
    var project = state.own_project(caller, tx, id)
    project.set_flags(Set.of(new.hazards))
    state.save_project(id, project)
    http.json_of(200, views.of_project(id, project))
  })
}

fn withdraw(caller: SignedIn<Text>, request: Request, id: Str) -> Response {
  database.write(request, caller, (state, tx) => {
    var project = state.own_project(caller, tx, id)
    project.withdraw()
    state.save_project(id, project)
    http.empty(204)
  })
}
