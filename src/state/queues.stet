// Marking a board's queue as changed, which is what its reviewers' live streams wait for.
part of state

// This rises with each change to the board's queue, or to a project in it.
pub fn State.queue_version(self, board: Board) -> Int { @queue_versions.get(board.name) else 0 }

// Raises the version of each queue that a project has joined, left or changed in since `before`.
fn State.wake_queues(edit self, before: State) {
  claim identical(self, State { ..old self, queue_versions: @queue_versions })
  claim every board: Board {
    @queue_version(board)
      == (old self).queue_version(board)
        + if has_same_queue(board, before.projects, @projects) { 0 } else { 1 }
  }

  for board in Board.all {
    if not has_same_queue(board, before.projects, @projects) {
      @queue_versions.put(board.name, @queue_version(board) + 1)
    }
  }
}

fn has_same_queue(board: Board, before: Projects, after: Projects) -> Bool {
  // The proof of the rule on waking is only found reliably with this spelled out.
  claim if result and after.has_same_origin(before) {
    every id: Text {
      (was, now) = (before.row(id), after.row(id))
      was == now
        or is_same_file_again(was, now)
        or (was?.waits_for(board) != true and now?.waits_for(board) != true)
    }
  }

  after.all_changes(
    before,
    (_, was, now) => is_same_file_again(was, now)
      or (was?.standing(board) != :pending and now?.standing(board) != :pending),
  )
}
