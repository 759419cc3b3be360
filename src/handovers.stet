// The route with which the organizer passes a teacher's projects to someone else.
import error
import json { Json }
import server/http { Later, Request, Response, Staff }
import server/verbs { Verbs }
import ./history { Handover }
import ./state { database }

pub fn add_routes(edit router: http.Router<Text>) {
  // The largest handover rewrites 50 MB of projects in one change, which can take over a second.
  router.with(http.Options { cpu: 10s }, group => {
    group.write("POST /people/:id/handover", hand_over)
  })
}

data NewTeacher is Json { to: Text }
data Moved is Json { moved: List<Text> }

fn hand_over(
  organizer: Staff<Text>,
  request: Request,
  id: Str,
  body: Later<NewTeacher>,
) -> Response {
  // An unknown person gets 404, whatever the body is. Members aren't removed, so this stays true.
  _ = error.found(database.members().get(id))
  to_id = body.read().to

  database.write(request, organizer, (state, tx) => {
    is_enabled = tx.members.get(to_id)?.disabled == false
    if not is_enabled or to_id == id {
      fail error.bad_request(
        "the new teacher is unknown, disabled or the same person",
        code: "bad_teacher",
      )
    }

    http.json_of(200, Moved { moved: state.hand_over(tx, Handover { from_id: id, to_id }) })
  })
}
