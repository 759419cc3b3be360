// Who sits on each board.
part of state

pub fn State.sits_on(self, board: Board, person_id: Str) -> Bool {
  @seats.has((board.name, person_id))
}

pub fn State.reviewers_of(self, board: Board) -> List<Text> {
  claim every person_id: Text { result.has(person_id) == @sits_on(board, person_id) }

  @seats.all().under(board.name).keys().map(((_, id)) => id)
}

pub fn State.seat(edit self, board: Board, person_id: Str) {
  @seats.put((board.name, person_id), Seat {})
}

pub fn State.unseat(edit self, board: Board, person_id: Str) {
  @seats.remove((board.name, person_id))
}
