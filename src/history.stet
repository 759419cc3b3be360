// The entries of a project's history, and what makes one true.
import ./hazards { Board, Hazard }
import ./project { Comment, Project, Status, Verdict }

pub data Ruling { board: Board, verdict: Verdict, comment: Comment }
pub data Handover { from_id: Text, to_id: Text }

pub type Act =
  | registered
  | flags_changed
  | uploaded
  | decided(Ruling)
  | withdrawn
  | handed_over(Handover)

// `by` is the address that `by_id` had then. The last three fields are as they stood just after.
pub data Entry {
  at: Moment,
  by_id: Text,
  by: Text,
  act: Act,
  flags: Set<Hazard>,
  sha256: Text?,
  status: Status,
}

// Whether the entry says all that happened between `was` and `now`, and nothing that didn't.
pub fn Entry.is_true_of(self, was: Project?, now: Project) -> Bool {
  is_as_it_stands =
    @flags == now.flags and @sha256 == now.protocol?.file.sha256 and @status == now.status()
  if not is_as_it_stands { return false }

  earlier = was else return @act is :registered and now.status() is :awaiting_protocol
  not earlier.is_withdrawn
    and @act is not :registered
    and (@act is :flags_changed) == (now.flags != earlier.flags)
    and (@act is :withdrawn) == (now.is_withdrawn != earlier.is_withdrawn)
    and @explains_file(earlier, now)
    and @explains_teacher(earlier, now)
    and Board.all.all(board => @explains_decision(board, earlier, now))
}

// An upload's entry is of a different file, so sending the same one again has none. Any other entry
// leaves the protocol just as it was, down to its stored copy and its time of upload.
fn Entry.explains_file(self, was: Project, now: Project) -> Bool {
  if @act is not :uploaded { return now.protocol == was.protocol }
  now.protocol?.file.sha256 != was.protocol?.file.sha256
}

fn Entry.explains_teacher(self, was: Project, now: Project) -> Bool {
  :handed_over(handover) = @act else return now.teacher_id == was.teacher_id
  handover.from_id == was.teacher_id
    and handover.to_id == now.teacher_id
    and handover.from_id != handover.to_id
}

fn Entry.explains_decision(self, board: Board, was: Project, now: Project) -> Bool {
  if @act is :decided(ruling) and ruling.board == board {
    return now.decisions.get(board) is some(decision)
      and decision.verdict == ruling.verdict
      and decision.comment == ruling.comment
      and decision.sha256 == @sha256
      and decision.reviewer_id == @by_id
      and decision.decided_at == @at
  }

  if @act is :uploaded { return now.decision_in_force(board) is none }
  now.decisions.get(board) == was.decisions.get(board)
}
