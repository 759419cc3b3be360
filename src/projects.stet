// The routes with which teachers look after their projects.
import json { Json }
import server/http { Created, Reply, Request, Response, SignedIn }
import server/verbs { Verbs }
import ./project { Hazard, Name, Project }
import ./state { database }
import ./views

pub fn add_routes(edit router: http.Router<Text>) { router.write("POST /projects", create) }

// `hazards` has no default, so that a client can't skip a review by forgetting it.
data NewProject is Json { title: Name, student: Name, hazards: List<Hazard> }

fn create(caller: SignedIn<Text>, request: Request, new: NewProject) -> Response {
  database.write(request, caller, (state, tx) => {
    id = tx.new_id()
    project = Project {
      teacher_id: tx.user_id,
      title: new.title,
      student: new.student,
      hazards: Set.of(new.hazards),
    }

    state.save_project(id, project)
    Created(views.of_project(id, project)).respond()
  })
}
