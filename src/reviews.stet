// The routes with which reviewers do their work.
import error
import json { Json }
import server/http { Request, Response, SignedIn }
import server/verbs { Verbs }
import ./hazards { Board }
import ./project { Comment, Decision, Refusal, Verdict }
import ./state { database }
import ./views

pub fn add_routes(edit router: http.Router<Text>) {
  router.write("PUT /projects/:id/decisions/:board", record_decision)
}

data NewDecision is Json { verdict: Verdict, sha256: Text, comment: Comment = "" }

fn record_decision(
  caller: SignedIn<Text>,
  request: Request,
  id: Str,
  board: Board,
  new: NewDecision,
) -> Response {
  database.write(request, caller, (state, tx) => {
    var project = state.project_for(caller, id)
    state.check_seat(board, tx.user_id)
    decision = Decision {
      verdict: new.verdict,
      sha256: new.sha256,
      reviewer_id: tx.user_id,
      comment: new.comment,
      decided_at: tx.now,
    }

    project.decide(board, decision) catch refusal { fail error_for(refusal) }
    state.save_project(id, project)
    http.json_of(200, views.of_project(id, project))
  })
}

fn error_for(refusal: Refusal) -> error.Error {
  match refusal {
    :own_project => error.forbidden("you can't review your own project", code: "own_project")
    :not_required => error.conflict("the project doesn't need this board", code: "not_required")
    :not_current => error.conflict("that isn't the current protocol", code: "not_current")
    :already_sent_back =>
      error.conflict("another reviewer has sent this file back", code: "already_sent_back")
  }
}
