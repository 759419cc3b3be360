// A student's project.
import ./hazards { Board, Hazard }

pub type Name = Text
  where not it.is_blank() and it.char_count() <= 200, "must have 1 to 200 characters"

pub data Project { teacher_id: Text, title: Name, student: Name, flags: Set<Hazard> }

pub fn Project.requires(self, board: Board) -> Bool { hazards.requires(@flags, board) }
