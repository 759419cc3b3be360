// A student's project.
import server/attachments { File }
import ./hazards { Board, Hazard }

pub type Name = Text
  where not it.is_blank() and it.char_count() <= 200, "must have 1 to 200 characters"

pub data Protocol { file: File, uploaded_at: Moment }

pub data Project {
  teacher_id: Text,
  title: Name,
  student: Name,
  flags: Set<Hazard>,
  protocol: Protocol? = none,
}

pub fn Project.requires(self, board: Board) -> Bool { hazards.requires(@flags, board) }

pub fn Project.is_current(self, sha256: Str) -> Bool {
  @protocol is some(current) and current.file.sha256 == sha256
}

// Sending the current file again isn't a revision, so it changes nothing.
pub fn Project.upload(edit self, take file: File, now: Moment) {
  if @is_current(file.sha256) { return }
  @protocol = Protocol { file, uploaded_at: now }
}
