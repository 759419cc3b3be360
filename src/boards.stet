// The routes with which the organizer says who sits on each board.
import error
import json { Json }
import server/http { Request, Response, Staff }
import server/verbs { Verbs }
import ./hazards { Board }
import ./state { database }

pub fn add_routes(edit router: http.Router<Text>) {
  router.read("GET /boards/:board/reviewers", list_reviewers)
  router.write("PUT /boards/:board/reviewers/:id", seat)
  router.write("DELETE /boards/:board/reviewers/:id", unseat)
}

data Reviewers is Json { reviewer_ids: List<Text> }

fn list_reviewers(_: Staff<Text>, request: Request, board: Board) -> Reviewers {
  database.read(request, state => Reviewers { reviewer_ids: state.reviewers_of(board) })
}

fn seat(organizer: Staff<Text>, request: Request, board: Board, id: Str) -> Response {
  database.write(request, organizer, (state, tx) => {
    _ = error.found(tx.members.get(id))
    state.seat(board, id)
    http.empty(204)
  })
}

fn unseat(organizer: Staff<Text>, request: Request, board: Board, id: Str) -> Response {
  database.write(request, organizer, (state, _) => {
    state.unseat(board, id)
    http.empty(204)
  })
}
