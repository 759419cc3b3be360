// The stored tables. They're private, so only the parts below read and change them.
part state/access, state/privacy, state/rules
part state/handovers, state/queues, state/saving, state/seats, state/tallies

import error
import server/attachments { File }
import server/http { Request, SignedIn }
import server/saved_state { Tx }
import server/store
import ./hazards { Board, Hazard }
import ./history { Act, Entry, Handover, Ruling }
import ./notices
import ./project { Decision, Project, Status, is_same_file_again }

// Teachers and reviewers have role 0.
pub const organizer_role = 1

const max_projects_per_teacher = 1_000

// `queue` has the projects that wait for each board, by the board's name and the time of upload.
pub data ProjectIndexes { teacher: store.Index<Text>, queue: store.Index<(Text, Moment)> }

pub ProjectIndexes is store.Indexes<Text, Project> {
  fn add_keys(edit self, _id: Text, project: Project) {
    @teacher.add(project.teacher_id)

    // A proof can't follow a loop here. If a board is left out, a claim on `whole_queue` fails.
    @enqueue(:human_subjects, project)
    @enqueue(:animal_care, project)
    @enqueue(:scientific_review, project)
  }
}

fn ProjectIndexes.enqueue(edit self, board: Board, project: Project) {
  protocol = project.protocol else return
  if project.standing(board) is :pending { @queue.add((board.name, protocol.uploaded_at)) }
}

type Projects = store.Table<Text, Project, store.InMemory, ProjectIndexes>

// `old_teacher` has each handover, by the project's id and that of the teacher who gave it up.
pub data HistoryIndexes { old_teacher: store.Index<(Text, Text)> }

pub HistoryIndexes is store.Indexes<(Text, Int), Entry> {
  fn add_keys(edit self, key: (Text, Int), entry: Entry) {
    if entry.act is :handed_over(handover) { @old_teacher.add((key.0, handover.from_id)) }
  }
}

pub data Seat {}

// How many changes to projects someone has made in the day that began at `since`.
data Tally { since: Moment, changes: Int = 0 }

pub type State {
  projects: Projects = store.Table(),
  // by the project's id and the entry's number. It only grows, so it's kept out of memory.
  history: store.Table<(Text, Int), Entry, store.OnDisk, HistoryIndexes> = store.Table(),
  // each file that a revision has replaced, by the project's id and the file's hash
  earlier_files: store.Table<(Text, Text), File> = store.Table(),
  // by the board's name and the reviewer's id
  seats: store.Table<(Text, Text), Seat> = store.Table(),
  queue_versions: store.Table<Text, Int> = store.Table(),  // by the board's name
  tallies: store.Table<Text, Tally> = store.Table(),       // by the person's id
}

pub State is store.Tables

pub const database = saved_state.Database<State>.new()
