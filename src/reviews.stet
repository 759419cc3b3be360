// The routes with which reviewers do their work.
import error
import json { Json }
import server/http { Request, Response, SignedIn }
import server/updates
import server/verbs { Verbs }
import ./hazards { Board }
import ./project { Comment, Decision, Project, Refusal, Verdict }
import ./state { check_still_visible, database }
import ./views { Page, Paging, ProjectView }

pub fn add_routes(edit router: http.Router<Text>) {
  router.read("GET /boards/:board/queue", list_queue)
  router.stream("GET /boards/:board/events", watch_queue)
  router.write("PUT /projects/:id/decisions/:board", record_decision)
}

fn list_queue(
  caller: SignedIn<Text>,
  request: Request,
  board: Board,
  paging: Paging,
) -> Page<ProjectView> {
  database.read(
    request,
    state => views.of_page(state.queue_for(caller, board, paging.from, paging.limit)),
  )
}

// Sends the event `changed` whenever the queue should be read again.
fn watch_queue(caller: SignedIn<Text>, edit out: http.Stream, board: Board, request: Request) {
  updates.notify_on_change(request, caller.id, edit out, () => {
    state = database.state()
    if state.sits_on(board, caller.id) { some(state.queue_version(board)) } else { none }
  })
}

data NewDecision is Json { verdict: Verdict, sha256: Text, comment: Comment = "" }

fn record_decision(
  caller: SignedIn<Text>,
  request: Request,
  id: Str,
  board: Board,
  new: NewDecision,
) -> Response {
  check_still_visible(request, caller, id)
  database.write(request, caller, (state, tx) => {
    // What's recorded is what the reviewer sent, so it's never of a file that came after they read.
    claim before Project.decide(_, decider, recorded) {
      decider == board and recorded.verdict == new.verdict and recorded.sha256 == new.sha256
    }

    var project = state.project_to_review(caller, tx, id, board)
    decision = Decision {
      verdict: new.verdict,
      sha256: new.sha256,
      reviewer_id: tx.user_id,
      comment: new.comment,
      decided_at: tx.now,
    }

    project.decide(board, decision) catch refusal { fail error_for(refusal) }
    state.save_decision(tx, id, project, board, decision)
    http.json_of(200, views.of_project(id, project))
  })
}

fn error_for(refusal: Refusal) -> error.Error {
  match refusal {
    :not_required => error.conflict("the project doesn't need this board", code: "not_required")
    :not_current => error.conflict("that isn't the current protocol", code: "not_current")
    :already_sent_back =>
      error.conflict("another reviewer has sent this file back", code: "already_sent_back")
  }
}
