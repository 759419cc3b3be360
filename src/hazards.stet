// Hazard flags, and the boards that they call for.
import json { Json }

pub table Board     | title: Str {
  human_subjects    | "human-subjects board"
  animal_care       | "animal-care board"
  scientific_review | "scientific review committee"
}

pub table Hazard | board: Board {
  people         | :human_subjects
  animals        | :animal_care
  chemicals      | :scientific_review
  microbes       | :scientific_review
}

pub Board is Json
pub Hazard is Json

pub fn requires(flags: Set<Hazard>, board: Board) -> Bool {
  claim result == match board {
    :human_subjects => flags.has(:people)
    :animal_care => flags.has(:animals)
    :scientific_review => flags.has(:chemicals) or flags.has(:microbes)
  }

  Hazard.all.any(hazard => flags.has(hazard) and hazard.board == board)
}

pub proof fn adding_flags_removes_no_board(fewer: Set<Hazard>, more: Set<Hazard>, board: Board) {
  require every hazard: Hazard {
    if fewer.has(hazard) { more.has(hazard) }
  }

  claim if requires(fewer, board) { requires(more, board) }
}

pub proof fn no_hazard_goes_unreviewed(flags: Set<Hazard>, hazard: Hazard) {
  require flags.has(hazard)

  claim Board.all.any(board => requires(flags, board))
}
