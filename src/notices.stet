// The emails that say that the approvals a project needs have changed. Each is saved as a job in
// the change that causes it, so neither a crash nor the relay's outage loses one.
import error
import json { Json }
import smtp
import server/jobs
import server/mail
import server/saved_state { Tx }
import ./hazards { Board }
import ./project { Project, Standing, Status }
import ./state { State, database }

// ## Who is told

// Whether a change to a project alters what it needs from this board. `was` is none for a new
// project, and `now` for one that's withdrawn.
fn concerns(board: Board, was: Project?, now: Project?) -> Bool {
  claim if is_required(board, was) != is_required(board, now) { result }
  claim if is_needed(board, was) != is_needed(board, now) { result }
  claim if is_required(board, now) and was?.protocol?.file.sha256 != now?.protocol?.file.sha256 {
    result
  }

  claim if not is_required(board, was) and not is_required(board, now) { not result }

  earlier = was?.standing(board) else :not_required
  later = now?.standing(board) else :not_required
  is_revised = was?.protocol?.file.sha256 != now?.protocol?.file.sha256
  earlier != later or (is_revised and later is not :not_required)
}

spec fn is_required(board: Board, project: Project?) -> Bool {
  project is some(found) and hazards.requires(found.flags, board)
}

spec fn is_needed(board: Board, project: Project?) -> Bool {
  project is some(found) and hazards.requires(found.flags, board) and not found.has_approval(board)
}

table Event     | sentence: Str {
  registered    | "The project was registered."
  flags_changed | "The project's hazard flags were changed."
  uploaded      | "A protocol was uploaded."
  revised       | "A revised protocol was uploaded, which revoked any approvals of the older file."
  decided       | "A board gave its decision."
  withdrawn     | "The project was withdrawn."
}

fn event_between(was: Project?, now: Project?) -> Event {
  earlier = was else return :registered
  later = now else return :withdrawn
  if earlier.flags != later.flags { return :flags_changed }
  if earlier.protocol == later.protocol { return :decided }
  if earlier.protocol is none { :uploaded } else { :revised }
}

// `board` is the one that the recipient sits on, or none for the teacher's notice.
data Notice { recipient_id: Text, board: Board?, project_id: Text, title: Text, event: Event }
Notice is Json { is_saved = true }

data Notices {}

Notices is jobs.Queue {
  name = "notices"
  Value = Notice
}

// Queues a notice for each reviewer whom the change concerns, and for the teacher.
pub fn queue(state: State, edit tx: Tx, id: Str, was: Project?, now: Project?) {
  boards = Board.all.filter(board => concerns(board, was, now))
  if boards.is_empty() { return }

  project = now else was else panic("a change that concerns a board has a project")
  notice = Notice {
    recipient_id: project.teacher_id,
    board: none,
    project_id: id,
    title: project.title,
    event: event_between(was, now),
  }

  // The jobs are all the teacher's, so that one busy teacher doesn't delay the others' mail.
  Notices {}.add(edit tx, project.teacher_id, notice)
  for board in boards {
    for recipient_id in state.reviewers_of(board) {
      Notices {}.add(edit tx, project.teacher_id, Notice { ..notice, recipient_id, board })
    }
  }
}

// ## What they're told

// Sends the queued notices until the server stops.
pub fn send_queued(sender: smtp.Address) {
  Notices {}.run_calls(database, :one_peer, job => send(sender, job))
}

// Jobs run in any order, so a notice says where the project stands as it's sent. Otherwise a
// delayed "cleared" could arrive after the news that it no longer is.
fn send(sender: smtp.Address, job: jobs.Job<Notice>) {
  (notice, state) = (job.value, database.state())
  recipient = database.members().get(notice.recipient_id) else panic("members aren't removed")
  if recipient.disabled { return }
  if notice.board is some(board) and not state.sits_on(board, recipient.id) { return }

  project = state.project_seen_by(recipient.id, recipient.role, notice.project_id)
  (summary, details) = match notice.board {
    some(board) => for_reviewer(board, project)
    none => for_teacher(project)
  }

  text = """
    {notice.title}
    Project {notice.project_id}

    {job.added_at}: {notice.event.sentence}

    Where it stands now: {summary}
    {details}
    """

  address = smtp.Address.parse_international(recipient.name)
    else fail jobs.give_up(error.other("the recipient's address can't be mailed"))

  // There's no key, since the text may differ from one try to the next.
  jobs.require_sent(mail.try_send("", smtp.Mail {
    sender: smtp.Mailbox { name: "Science fair safety review", address: sender },
    to: [smtp.Mailbox { name: "", address }],
    subject: "[{summary}] {notice.title}",
    text,
  }))
}

fn for_reviewer(board: Board, project: Project?) -> (Text, Text) {
  ("{board.title}: {standing_words(project?.standing(board) else :not_required)}", "")
}

fn for_teacher(found: Project?) -> (Text, Text) {
  project = found else return ("withdrawn", "")
  var details = ""
  for board in Board.all {
    details.add("- {board.title}: {standing_words(project.standing(board))}\n")
    if project.requires(board) and project.decision_in_force(board) is some(decision) {
      for line in decision.comment.lines() { details.add("  > {line}\n") }
    }
  }

  (status_words(project.status()), details)
}

table standing_words(standing: Standing) -> Str {
  :not_required      => "not required"
  :awaiting_protocol => "required, once there's a protocol"
  :pending           => "approval needed"
  :sent_back         => "sent back"
  :approved          => "approved"
}

table status_words(status: Status) -> Str {
  :awaiting_protocol => "protocol needed"
  :in_review         => "in review"
  :sent_back         => "sent back"
  :cleared           => "cleared"
}
