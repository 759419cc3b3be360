// What clients are sent. These are apart from the stored types, so that a new stored field isn't
// sent by accident.
import json { Json }
import server/http
import server/store
import ./hazards { Board, Hazard }
import ./project { Project, Protocol }

pub data ProtocolView { sha256: Text, bytes: Int, uploaded_at: Moment, url: Text }

pub data ProjectView {
  id: Text,
  teacher_id: Text,
  title: Text,
  student: Text,
  hazards: List<Hazard>,
  required_boards: List<Board>,
  protocol: ProtocolView?,
}

pub ProjectView is Json { writes_null = true }

fn of_protocol(project_id: Str, protocol: Protocol) -> ProtocolView {
  ProtocolView {
    sha256: protocol.file.sha256,
    bytes: protocol.file.blob.size,
    uploaded_at: protocol.uploaded_at,
    url: "/projects/{project_id}/protocol/{protocol.file.sha256}",
  }
}

pub fn of_project(id: Str, project: Project) -> ProjectView {
  ProjectView {
    id,
    teacher_id: project.teacher_id,
    title: project.title,
    student: project.student,
    hazards: Hazard.all.filter(hazard => project.flags.has(hazard)),
    required_boards: Board.all.filter(board => project.requires(board)),
    protocol: project.protocol.map(protocol => of_protocol(id, protocol)),
  }
}

pub type PageSize = Int where 1 <= it <= 200

// `from` is the `next` of the page before.
pub data Paging is http.Query { from: Text = "", limit: PageSize = 50 }

pub data Page<T> { items: List<T>, next: Text? }
pub Page<T: Json> is Json { writes_null = true }

pub fn of_page(page: store.Page<(Text, Project)>) -> Page<ProjectView> {
  Page { items: page.items.map(((id, project)) => of_project(id, project)), next: page.next }
}
