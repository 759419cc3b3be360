// The emails that say that the approvals a project needs have changed, that it has dropped an
// objection, or that it was handed over while it's sent back. Each is saved as a job in the change
// that causes it, so neither a crash nor the relay's outage loses one.
import error
import json { Json }
import smtp
import server/jobs
import server/mail
import server/saved_state { Tx }
import ./hazards { Board }
import ./history { Act }
import ./project { Project, Standing, Status }
import ./state { State, database, organizer_role }

// ## Who is told

// Whether a change to a project alters what it needs from this board. `was` is none for a new
// project.
fn concerns(board: Board, was: Project?, now: Project) -> Bool {
  claim result
    == if was is some(before) and before.needs(board) {
      not now.needs(board)
        or now.has_approval(board) != before.has_approval(board)
        or now.has_send_back(board) != before.has_send_back(board)
        or now.protocol?.file.sha256 != before.protocol?.file.sha256
    } else {
      now.needs(board)
    }

  earlier = was?.standing(board) else :not_required
  later = now.standing(board)
  is_revised = was?.protocol?.file.sha256 != now.protocol?.file.sha256
  earlier != later or (is_revised and later is not :not_required)
}

// What a notice says has happened. It's saved in each job, so it has none of an `Act`'s details.
table Event     | sentence: Str {
  registered    | "The project was registered."
  flags_changed | "The project's hazard flags were changed."
  uploaded      | "A protocol was uploaded."
  revised       | "A revised protocol was uploaded, which revoked any approvals of the older file."
  decided       | "A board gave its decision."
  withdrawn     | "The project was withdrawn."
  handed_over   | "The project was handed to you."
}

fn event_of(act: Act, was: Project?) -> Event {
  match act {
    :registered => :registered
    :flags_changed => :flags_changed
    :uploaded => if was?.protocol is none { :uploaded } else { :revised }
    :decided(_) => :decided
    :withdrawn => :withdrawn
    :handed_over(_) => :handed_over
  }
}

// The three kinds of mail, by the part that the recipient has in the project.
type Audience = teacher | reviewer(Board) | organizer(dropped: List<Board>)

data Notice { recipient_id: Text, audience: Audience, project_id: Text, title: Text, event: Event }

Notice is Json {
  is_saved = true
  version = 2

  fn upgrade(take old: NoticeV1) -> Notice {
    audience: Audience = match old.board {
      some(board) => :reviewer(board)
      none if old.dropped.is_empty() => :teacher
      none => :organizer(old.dropped)
    }

    Notice {
      recipient_id: old.recipient_id,
      audience,
      project_id: old.project_id,
      title: old.title,
      event: old.event,
    }
  }
}

// A notice as earlier releases saved it, which may still be waiting.
data NoticeV1 {
  recipient_id: Text,
  board: Board?,
  project_id: Text,
  title: Text,
  event: Event,
  dropped: List<Board> = [],
}

NoticeV1 is Json

data Notices {}

Notices is jobs.Queue {
  name = "notices"
  Value = Notice
}

// Whether a change has to be mailed to this person as a teacher or a reviewer. Organizers are left
// to `queue_for_organizers`.
spec fn is_owed(
  state: State,
  was: Project?,
  now: Project,
  person_id: Text,
  audience: Audience,
) -> Bool {
  match audience {
    :organizer(_) => false
    :reviewer(board) => concerns(board, was, now) and state.sits_on(board, person_id)
    :teacher => now.teacher_id == person_id
      and ((is_to_revise(person_id, now) and not is_to_revise(person_id, was))
        or any board: Board { concerns(board, was, now) })
  }
}

// Whether this person is the one who has to tell the student to revise.
spec fn is_to_revise(person_id: Text, project: Project?) -> Bool {
  project is some(found)
    and found.teacher_id == person_id
    and any board: Board { found.needs(board) and found.has_send_back(board) }
}

// Returns the teacher and each reviewer who's owed a notice.
fn recipients(state: State, was: Project?, now: Project) -> List<(Text, Audience)> {
  claim every (person_id, audience) in result { is_owed(state, was, now, person_id, audience) }
  claim every person_id: Text {
    if is_owed(state, was, now, person_id, :teacher) { result.has((person_id, :teacher)) }
  }

  claim every board: Board {
    every person_id: Text {
      if is_owed(state, was, now, person_id, :reviewer(board)) {
        result.has((person_id, :reviewer(board)))
      }
    }
  }

  inherits_send_back = was?.teacher_id != now.teacher_id and now.status() is :sent_back
  if not inherits_send_back and not Board.all.any(board => concerns(board, was, now)) { return [] }

  var found: List<(Text, Audience)> = [(now.teacher_id, :teacher)]
  for board in Board.all { found.append(reviewers_told(state, was, now, board)) }
  found
}

fn reviewers_told(
  state: State,
  was: Project?,
  now: Project,
  board: Board,
) -> List<(Text, Audience)> {
  claim every (person_id, audience) in result { is_owed(state, was, now, person_id, audience) }
  claim every person_id: Text {
    if is_owed(state, was, now, person_id, :reviewer(board)) {
      result.has((person_id, :reviewer(board)))
    }
  }

  if not concerns(board, was, now) { return [] }
  state.reviewers_of(board).map(id => (id, Audience.reviewer(board)))
}

// Queues a notice for each reviewer whom the change concerns, and for the teacher.
pub fn queue(state: State, edit tx: Tx, id: Str, was: Project?, now: Project, act: Act) {
  claim before add_job(_, first_teacher_id, notice) {
    notice.project_id == id
      and is_owed(state, was, now, notice.recipient_id, notice.audience)
      and now.registered_by() == first_teacher_id
  }

  claim every (person_id, audience) in recipients(state, was, now) {
    any add_job(_, _, notice) returned _ {
      notice.recipient_id == person_id and notice.audience == audience
    }
  }

  // A project's title is never mailed to someone who couldn't see it, either before or after.
  claim before add_job(_, _, notice) {
    notice.recipient_id == now.teacher_id or any board: Board {
      state.sits_on(board, notice.recipient_id) and (was?.needs(board) == true or now.needs(board))
    }
  }

  event = event_of(act, was)
  for (recipient_id, audience) in recipients(state, was, now) {
    notice = Notice { recipient_id, audience, project_id: id, title: now.title, event }
    add_job(edit tx, now.registered_by(), notice)
  }
}

fn newly_dropped(was: Project?, now: Project) -> List<Board> {
  claim every board: Board {
    result.has(board)
      == (now.has_dropped(board) and not (was is some(earlier) and earlier.has_dropped(board)))
  }

  before = was?.dropped_objections() else []
  now.dropped_objections().filter(board => not before.has(board))
}

// Queues one notice for each organizer, if the change drops any objection.
pub fn queue_for_organizers(edit tx: Tx, id: Str, was: Project?, now: Project, act: Act) {
  claim before add_job(_, first_teacher_id, notice) {
    notice.project_id == id
      and first_teacher_id == now.registered_by()
      and notice.audience == :organizer(newly_dropped(was, now))
      and not newly_dropped(was, now).is_empty()
      and any member in (old tx).members.list().items {
        member.id == notice.recipient_id and member.role >= organizer_role
      }
  }

  claim every member in (old tx).members.list().items {
    if member.role >= organizer_role and not newly_dropped(was, now).is_empty() {
      any add_job(_, _, notice) returned _ { notice.recipient_id == member.id }
    }
  }

  dropped = newly_dropped(was, now)
  if dropped.is_empty() { return }

  event = event_of(act, was)
  for member in tx.members.list().items {
    if member.role < organizer_role { continue }
    notice = Notice {
      recipient_id: member.id,
      audience: :organizer(copy dropped),
      project_id: id,
      title: now.title,
      event,
    }

    add_job(edit tx, now.registered_by(), notice)
  }
}

// `send_queued` sends one of an owner's notices at a time. Each recipient is an owner, so that a
// relay that's slow to refuse one delays no other. But a handover can change whom a teacher's
// notice goes to, so those are all the first teacher's.
fn Notice.owner(self, first_teacher_id: Str) -> Text {
  if @audience is :teacher { first_teacher_id } else { "to {@recipient_id}" }
}

inline fn add_job(edit tx: Tx, first_teacher_id: Str, notice: Notice) {
  claim jobs.Queue.add called

  // A claim can't read the job's value, so that it's `notice` is only tested.
  claim before jobs.Queue.add(_, _, owner, _) { owner == notice.owner(first_teacher_id) }

  Notices {}.add(edit tx, notice.owner(first_teacher_id), notice)
}

// ## What they're told

// Sends the queued notices until the server stops.
pub fn send_queued(relay: mail.Relay, sender: smtp.Address) {
  // Each owner's go one at a time, or one that's slow on its way could arrive after newer news.
  options = jobs.Options { max_concurrent_per_owner: 1 }
  Notices {}.run_calls(database, :one_peer, job => send(relay, sender, job), options)
}

// The project may have been handed over while its teacher's notice was waiting.
fn Notice.current_recipient(self, state: State) -> Text {
  if @audience is not :teacher { return @recipient_id }
  state.teacher_of(@project_id) else @recipient_id
}

// A notice that's tried again may follow newer ones, so each says where the project stands as it's
// sent. Otherwise a delayed "cleared" could arrive after the news that it no longer is.
fn send(relay: mail.Relay, sender: smtp.Address, job: jobs.Job<Notice>) {
  (notice, state) = (job.value, database.state())
  recipient =
    database.members().get(notice.current_recipient(state)) else panic("members aren't removed")
  if recipient.disabled { return }
  if notice.audience is :reviewer(board) and not state.sits_on(board, recipient.id) { return }

  project = state.project_seen_by(recipient.id, recipient.role, notice.project_id)
  (summary, details) = match notice.audience {
    :teacher => for_teacher(project)
    :reviewer(board) => for_reviewer(board, project)
    :organizer(dropped) =>
      for_organizer(dropped, project else panic("an organizer sees every project"))
  }

  title = on_one_line(notice.title)
  text = """
    Title: {title}
    Project {notice.project_id}

    {job.added_at}: {notice.event.sentence}

    Where it stands now: {summary}
    {details}
    """

  address = smtp.Address.parse_international(recipient.name)
    else fail jobs.give_up(error.other("the recipient's address can't be mailed"))

  // It has no fixed id, since the text may differ from one try to the next.
  deliver(relay, smtp.Mail {
    sender: smtp.Mailbox { name: "Science fair safety review", address: sender },
    to: [smtp.Mailbox { name: "", address }],
    subject: "[{summary}] {title}",
    text,
  })
}

// Fails unless the relay takes the mail, so that the queue tries again for its three days.
fn deliver(relay: mail.Relay, message: smtp.Mail) {
  sent = mail.send(relay, message, mail.Options { command_timeout: 20s })
  is_for_this_mail = sent is :retry(receipt) and receipt.stage is :recipients | :data | :end_of_data
  match mail.verdict(sent) {
    // A relay that's wrongly set up refuses in the same words as for a bad address.
    :give_up(refusal, _) => fail refusal

    // The queue pauses for a relay that's busy or refuses our login, but mustn't for one person.
    :busy(refusal) if is_for_this_mail => fail error.other("{refusal}")
    verdict => jobs.require_sent(verdict)
  }
}

// Keeps what a person wrote from starting a line of its own, which would read as the fair's.
fn on_one_line(written: Str) -> Text {
  var line = ""
  for c in written.chars {
    line.push_char(if c.is_unsafe_to_print() { ' ' } else { c })
  }

  line
}

fn for_reviewer(board: Board, project: Project?) -> (Text, Text) {
  ("{board.title}: {standing_words(project?.standing(board) else :not_required)}", "")
}

fn for_teacher(found: Project?) -> (Text, Text) {
  // An earlier release deleted a project that was withdrawn, and may have left its notices queued.
  project = found else return ("withdrawn", "")
  if project.is_withdrawn { return ("withdrawn", "") }
  var details = ""
  for board in Board.all {
    details.add("- {board.title}: {standing_words(project.standing(board))}\n")
    if project.requires(board) and project.decision_in_force(board) is some(decision) {
      for line in decision.comment.lines() { details.add("  > {on_one_line(line)}\n") }
    }
  }

  (status_words(project.status()), details)
}

fn for_organizer(dropped: [Board], project: Project) -> (Text, Text) {
  teacher = database.members().get(project.teacher_id) else panic("members aren't removed")
  var details = "Student: {on_one_line(project.student)}\nTeacher: {teacher.name}\n"
  details.add("That change dropped the objection of each board below, which had sent it back.\n")
  for board in dropped { details.add("- {board.title}\n") }
  ("{status_words(project.status())}, after an objection was dropped", details)
}

table standing_words(standing: Standing) -> Str {
  :not_required      => "not required"
  :awaiting_protocol => "required, once there's a protocol"
  :pending           => "approval needed"
  :sent_back         => "sent back"
  :approved          => "approved"
}

table status_words(status: Status) -> Str {
  :awaiting_protocol => "protocol needed"
  :in_review         => "in review"
  :sent_back         => "sent back"
  :cleared           => "cleared"
  :withdrawn         => "withdrawn"
}
