// What clients are sent. These are apart from the stored types, so that a new stored field isn't
// sent by accident.
import json { Json }
import server/http
import server/store
import ./hazards { Board, Hazard }
import ./history { Act, Entry }
import ./project { Project, Protocol, Standing, Status, Verdict }

pub data ProtocolView { sha256: Text, bytes: Int, uploaded_at: Moment, url: Text }

pub data DecisionView {
  verdict: Verdict,
  sha256: Text,
  reviewer_id: Text,
  comment: Text,
  decided_at: Moment,
  is_revoked: Bool,
}

pub data ReviewView { board: Board, standing: Standing, last_decision: DecisionView? }
pub ReviewView is Json { writes_null = true }

pub data ProjectView {
  id: Text,
  teacher_id: Text,
  title: Text,
  student: Text,
  hazards: List<Hazard>,
  required_boards: List<Board>,
  protocol: ProtocolView?,
  status: Status,
  reviews: List<ReviewView>,
  dropped_objections: List<Board>,
}

pub ProjectView is Json { writes_null = true }

fn of_protocol(project_id: Str, protocol: Protocol) -> ProtocolView {
  ProtocolView {
    sha256: protocol.file.sha256,
    bytes: protocol.file.blob.size,
    uploaded_at: protocol.uploaded_at,
    url: "/projects/{project_id}/protocol/{protocol.file.sha256}",
  }
}

spec fn ReviewView.is_true_of(self, project: Project) -> Bool {
  stored = project.decisions.get(@board)
  @standing == project.standing(@board)
    and @last_decision?.verdict == stored?.verdict
    and @last_decision?.sha256 == stored?.sha256
    and @last_decision?.is_revoked == stored?.is_revoked
}

fn of_review(project: Project, board: Board) -> ReviewView {
  claim result.board == board and result.is_true_of(project)

  last_decision = project.decisions.get(board).map(decision => DecisionView {
    verdict: decision.verdict,
    sha256: decision.sha256,
    reviewer_id: decision.reviewer_id,
    comment: decision.comment,
    decided_at: decision.decided_at,
    is_revoked: decision.is_revoked,
  })

  ReviewView { board, standing: project.standing(board), last_decision }
}

pub fn of_project(id: Str, project: Project) -> ProjectView {
  claim result.id == id and result.status == project.status()
  claim result.teacher_id == project.teacher_id
  claim every hazard: Hazard { result.hazards.has(hazard) == project.flags.has(hazard) }
  claim every board: Board { result.required_boards.has(board) == project.needs(board) }

  claim every board: Board {
    result.dropped_objections.has(board) == project.has_dropped(board)
  }

  claim result.protocol?.sha256 == project.protocol?.file.sha256
  claim result.reviews.map(review => review.board) == result.required_boards
  claim every review in result.reviews { review.is_true_of(project) }

  // Nobody is shown "cleared" beside a board that hasn't approved the very file that they're shown.
  claim if result.status is :cleared {
    every review in result.reviews {
      review.standing is :approved
        and review.last_decision is some(decision)
        and decision.verdict is :approve
        and result.protocol?.sha256 == decision.sha256
    }
  }

  required_boards = Board.all.filter(board => project.requires(board))
  ProjectView {
    id,
    teacher_id: project.teacher_id,
    title: project.title,
    student: project.student,
    hazards: Hazard.all.filter(hazard => project.flags.has(hazard)),
    required_boards,
    protocol: project.protocol.map(protocol => of_protocol(id, protocol)),
    status: project.status(),
    reviews: required_boards.map(board => of_review(project, board)),
    dropped_objections: project.dropped_objections(),
  }
}

// `board`, `verdict` and `comment` are left out unless it's a decision, and the last two fields
// unless it's a handover.
pub data EntryView {
  number: Int,
  at: Moment,
  by_id: Text,
  by: Text,
  kind: Text,
  hazards: List<Hazard>,
  sha256: Text?,
  status: Status,
  board: Board??,
  verdict: Verdict??,
  comment: Text??,
  from_id: Text??,
  to_id: Text??,
}

pub EntryView is Json { writes_null = true }

table kind_of(act: Act) -> Str {
  :registered     => "registered"
  :flags_changed  => "flags_changed"
  :uploaded       => "uploaded"
  :decided(_)     => "decided"
  :withdrawn      => "withdrawn"
  :handed_over(_) => "handed_over"
}

fn of_entry(number: Int, entry: Entry) -> EntryView {
  claim result.number == number and result.at == entry.at
  claim result.by_id == entry.by_id and result.by == entry.by
  claim result.sha256 == entry.sha256 and result.status == entry.status
  claim every hazard: Hazard { result.hazards.has(hazard) == entry.flags.has(hazard) }
  claim if entry.act is :handed_over(handover) {
    result.from_id == some(some(handover.from_id)) and result.to_id == some(some(handover.to_id))
  }

  view = EntryView {
    number,
    at: entry.at,
    by_id: entry.by_id,
    by: entry.by,
    kind: kind_of(entry.act),
    hazards: Hazard.all.filter(hazard => entry.flags.has(hazard)),
    sha256: entry.sha256,
    status: entry.status,
    board: none,
    verdict: none,
    comment: none,
    from_id: none,
    to_id: none,
  }

  match entry.act {
    :decided(ruling) => EntryView {
      ..view,
      board: some(ruling.board),
      verdict: some(ruling.verdict),
      comment: some(Text(ruling.comment)),
    }
    :handed_over(handover) => EntryView {
      ..view,
      from_id: some(handover.from_id),
      to_id: some(handover.to_id),
    }
    :registered | :flags_changed | :uploaded | :withdrawn => view
  }
}

pub type PageSize = Int where 1 <= it <= 200

// `from` is the `next` of the page before.
pub data Paging is http.Query { from: Text = "", limit: PageSize = 50 }

pub data Page<T> { items: List<T>, next: Text? }
pub Page<T: Json> is Json { writes_null = true }

pub fn of_page(page: store.Page<(Text, Project)>) -> Page<ProjectView> {
  claim result.next == page.next and result.items.size == page.items.size
  claim every i, (id, project) in page.items { identical(result.items[i], of_project(id, project)) }

  Page { items: page.items.map(((id, project)) => of_project(id, project)), next: page.next }
}

pub fn of_history(page: store.Page<(Int, Entry)>) -> Page<EntryView> {
  claim result.next == page.next and result.items.size == page.items.size
  claim every i, (number, entry) in page.items { result.items[i] == of_entry(number, entry) }

  Page { items: page.items.map(((number, entry)) => of_entry(number, entry)), next: page.next }
}
