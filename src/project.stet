// A student's project: its flags, its protocol, what the boards have decided, and whether that
// clears it.
import json { Json }
import server/attachments { File }
import server/store
import ./hazards { Board, Hazard }

pub type Name = Text
  where not it.is_blank() and it.char_count() <= 200, "must have 1 to 200 characters"

pub type Comment = Text where it.char_count() <= 4_000, "must have at most 4,000 characters"

pub data Protocol { file: File, uploaded_at: Moment }

pub type Verdict = approve | send_back
pub Verdict is Json

// `sha256` is the hash of the file that was reviewed. A revision keeps the decision, so that its
// comment can be read beside the new file, and sets `is_revoked`, so that it doesn't count again if
// the old file comes back.
pub data Decision {
  verdict: Verdict,
  sha256: Text,
  reviewer_id: Text,
  comment: Comment,
  decided_at: Moment,
  is_revoked: Bool = false,
}

pub type Project {
  pub readonly teacher_id: Text,
  pub readonly title: Name,
  pub readonly student: Name,
  pub readonly flags: Set<Hazard>,
  pub readonly protocol: Protocol? = none,
  pub readonly decisions: Map<Board, Decision> = Map(),  // each board's latest
  pub readonly is_withdrawn: Bool = false,
  // Who registered it, once it has been handed over. This is kept only to order the teacher's mail
  // (`Notice.owner`). It gives nobody any right, and old teachers are found in the history.
  pub readonly first_teacher_id: Text? = none,
}

pub Project is store.Row
pub Project is Equal

pub fn Project.new(teacher_id: Str, title: Name, student: Name, flags: Set<Hazard>) -> Project {
  claim result.teacher_id == teacher_id and result.flags == flags
  claim result.protocol is none and result.decisions.is_empty() and not result.is_withdrawn

  Project { teacher_id, title, student, flags }
}

pub fn Project.registered_by(self) -> Text { @first_teacher_id else @teacher_id }

// ## Where a project stands

// Where a project stands with one board.
pub type Standing = not_required | awaiting_protocol | pending | sent_back | approved
pub Standing is Json

// Where it stands with all of them.
pub type Status = awaiting_protocol | in_review | sent_back | cleared | withdrawn
pub Status is Json

// What the claims mean by "this board has to sign off".
pub spec fn Project.needs(self, board: Board) -> Bool {
  not @is_withdrawn and hazards.requires(@flags, board)
}

// And by "this board has given this verdict on the current file".
spec fn Project.has_verdict(self, board: Board, verdict: Verdict) -> Bool {
  @protocol is some(current)
    and @decisions.get(board) is some(decision)
    and decision.verdict == verdict
    and decision.sha256 == current.file.sha256
    and not decision.is_revoked
}

pub spec fn Project.has_approval(self, board: Board) -> Bool { @has_verdict(board, :approve) }
pub spec fn Project.has_send_back(self, board: Board) -> Bool { @has_verdict(board, :send_back) }

// And by "this board has a file to judge".
pub spec fn Project.waits_for(self, board: Board) -> Bool {
  @needs(board) and @protocol is not none and not @has_approval(board) and not @has_send_back(board)
}

pub fn Project.requires(self, board: Board) -> Bool {
  not @is_withdrawn and hazards.requires(@flags, board)
}

pub fn Project.is_current(self, sha256: Str) -> Bool {
  @protocol is some(current) and current.file.sha256 == sha256
}

pub fn Project.decision_in_force(self, board: Board) -> Decision? {
  claim result
    == if @has_approval(board) or @has_send_back(board) { @decisions.get(board) } else { none }

  decision = try @decisions.get(board)
  if not decision.is_revoked and @is_current(decision.sha256) { decision } else { none }
}

pub fn Project.standing(self, board: Board) -> Standing {
  claim (result is :approved) == (@needs(board) and @has_approval(board))
  claim (result is :sent_back) == (@needs(board) and @has_send_back(board))
  claim (result is :pending) == @waits_for(board)
  claim (result is :not_required) == not @needs(board)

  if not @requires(board) { return :not_required }
  if @protocol is none { return :awaiting_protocol }
  decision = @decision_in_force(board) else return :pending
  match decision.verdict {
    :approve => :approved
    :send_back => :sent_back
  }
}

pub fn Project.status(self) -> Status {
  claim (result is :cleared)
    == (not @is_withdrawn and @protocol is not none and every board: Board {
      if hazards.requires(@flags, board) { @has_approval(board) }
    })

  // No flagged hazard reaches judging day on a file that nobody has approved.
  claim if result is :cleared {
    every hazard: Hazard {
      if @flags.has(hazard) { @has_approval(hazard.board) }
    }
  }

  claim (result is :withdrawn) == @is_withdrawn
  claim (result is :awaiting_protocol) == (not @is_withdrawn and @protocol is none)
  claim (result is :sent_back) == any board: Board { @needs(board) and @has_send_back(board) }

  if @is_withdrawn { return :withdrawn }
  if @protocol is none { return :awaiting_protocol }
  if Board.all.any(board => @standing(board) is :sent_back) { return :sent_back }
  if Board.all.any(board => @standing(board) is :pending) { return :in_review }
  :cleared
}

// What the claims mean by "this board's objection was dropped". The file may have been revised
// since.
pub spec fn Project.has_dropped(self, board: Board) -> Bool {
  not @needs(board) and @decisions.get(board) is some(decision) and decision.verdict is :send_back
}

pub fn Project.dropped_objections(self) -> List<Board> {
  claim every board: Board { result.has(board) == @has_dropped(board) }

  Board.all.filter(board => not @requires(board) and @decisions.get(board)?.verdict == :send_back)
}

// ## Changing a project

// Decisions stay as they are, even those of a board that's no longer required. So unticking a flag
// and ticking it again neither loses an approval nor sheds a send-back.
pub fn Project.set_flags(edit self, flags: Set<Hazard>) {
  claim @flags == flags
  claim identical(self, Project { ..old self, flags: @flags })
  claim every board: Board {
    if (old self).standing(board) is :approved and @requires(board) {
      @standing(board) is :approved
    }
  }

  @flags = flags
}

// Sending the current file again isn't a revision, so it changes only which copy is kept.
pub fn Project.upload(edit self, file: File, now: Moment) {
  // It's the copy that was sent that's kept, since an older one may have been damaged.
  claim @protocol is some(current) and current.file == file
  claim identical(self, Project { ..old self, protocol: @protocol, decisions: @decisions })
  claim if (old @protocol)?.file.sha256 == some(file.sha256) {
    identical(@decisions, old @decisions) and @protocol?.uploaded_at == (old @protocol)?.uploaded_at
  } else {
    every board: Board {
      not @has_approval(board) and @decision_in_force(board) is none
    }
  }

  // The store's rules let this one change go without an entry.
  claim if (old self).is_current(file.sha256) {
    identical(self, old self) or is_same_file_again(old self, self)
  }

  if edit @protocol is some(current) and current.file.sha256 == file.sha256 {
    current.file = file
    return
  }

  @protocol = Protocol { file, uploaded_at: now }
  for board in Board.all {
    if edit @decisions.get(board) is some(decision) { decision.is_revoked = true }
  }
}

// Whether all that happened is that the current file was sent again, so that the project has
// another stored copy of it. That's the one change that needs no entry and wakes no queue.
pub fn is_same_file_again(was: Project?, now: Project?) -> Bool {
  claim if result {
    was is some(earlier)
      and now is some(later)
      and later.teacher_id == earlier.teacher_id
      and later.flags == earlier.flags
      and later.decisions == earlier.decisions
      and later.is_withdrawn == earlier.is_withdrawn
      and later.protocol?.file.sha256 == earlier.protocol?.file.sha256
      and later.protocol?.uploaded_at == earlier.protocol?.uploaded_at
  }

  earlier = was else return false
  later = now else return false
  protocol = earlier.protocol else return false
  file = later.protocol?.file else return false
  file != protocol.file
    and file.sha256 == protocol.file.sha256
    and later == Project { ..earlier, protocol: Protocol { ..protocol, file } }
}

pub fn Project.withdraw(edit self) {
  claim identical(self, Project { ..old self, is_withdrawn: true })

  @is_withdrawn = true
}

// What the claims mean by "this is `was`, with nothing changed but its teacher".
pub spec fn Project.is_handed(self, was: Project, teacher_id: Text) -> Bool {
  identical(self, Project { ..was, teacher_id, first_teacher_id: was.registered_by() })
}

pub fn Project.hand_to(edit self, teacher_id: Str) {
  claim @is_handed(old self, teacher_id)

  @first_teacher_id = @registered_by()
  @teacher_id = teacher_id
}

pub type Refusal = not_required | not_current | already_sent_back

fn Project.refusal(self, board: Board, decision: Decision) -> Refusal? {
  if not @requires(board) { return :not_required }
  if not @is_current(decision.sha256) { return :not_current }

  // Two reviewers may be reading the file at once, and the later one mustn't erase an objection.
  if @decision_in_force(board) is some(earlier)
      and earlier.verdict is :send_back
      and earlier.reviewer_id != decision.reviewer_id {
    return :already_sent_back
  }

  none
}

// What the claims mean by "this is `was`, with just this board's decision replaced, by one on its
// current file".
pub spec fn Project.is_decided(self, was: Project, board: Board, decision: Decision) -> Bool {
  identical(self, Project { ..was, decisions: @decisions })
    and @needs(board)
    and @protocol?.file.sha256 == decision.sha256
    and @decisions.get(board) == some(decision)
    and every other: Board {
      if other != board { @decisions.get(other) == was.decisions.get(other) }
    }
}

// Records a board's decision in place of its last one. Who may give one is up to
// `State.project_to_review`.
pub fn Project.decide(edit self, board: Board, decision: Decision) {
  claim if fails { identical(self, old self) }
  claim if succeeds { @is_decided(old self, board, decision) }

  // A required board can always decide on the current file, except that a send-back stands against
  // everyone but its author.
  claim if (old self).has_send_back(board)
      and (old @decisions).get(board)?.reviewer_id != decision.reviewer_id {
    fails
  } else {
    succeeds == (@needs(board) and @protocol?.file.sha256 == decision.sha256)
  }

  if @refusal(board, decision) is some(reason) { fail reason }
  @decisions[board] = decision
}
