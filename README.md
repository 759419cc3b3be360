# Science Fair Safety Review

An HTTP service that sends each student project's protocol through the review boards that its
hazard flags require. A teacher uploads the protocol as a PDF, and reviewers approve it or send it
back. A revised file revokes the older one's approvals. Reviewers' queues update live, and the
teacher and the reviewers concerned are emailed whenever the needed approvals change. Each
project keeps its history and every file that it has had, even after it's withdrawn. When a
teacher leaves, the organizer hands her projects to someone else, and their reviews carry on. He's
emailed about each one that's sent back.

| Hazard flag | Board |
|-|-|
| `people` | `human_subjects` |
| `animals` | `animal_care` |
| `chemicals`, `microbes` | `scientific_review` |

## Running it

    stet build
    SMTP=log MAIL_FROM=fair@example.com \
      ORGANIZER_EMAIL=olga@example.com ORGANIZER_PASSWORD='a long password' tmp/main

It listens on `HOST`:`PORT` (127.0.0.1:8080), and keeps its data in the folder `DATA` (data/).
`SMTP=log` prints mail in the log. To send it, set `SMTP` to a relay's host:port, and if it needs a
login, `SMTP_LOGIN` to user:password@host. When it's deployed, set `HOSTS` to the server's names.

A notice that can't be sent, or that the relay refuses for any reason, is tried again for three
days, and then given up. It arrives within an hour of the relay accepting mail again.

To replace the organizer, restart with her successor's `ORGANIZER_EMAIL` and `ORGANIZER_PASSWORD`.
A successor needs an address with no account, since a teacher's or a reviewer's makes nobody an
organizer. The former one keeps her rights until her successor disables her.

Data from an earlier release opens as it is. Back it up first, since that release may not open it
afterward.

The organizer logs in, invites a reviewer and seats her on a board. She chooses her password with
the code in her mail. Words in capitals come from earlier replies.

    curl 127.0.0.1:8080/login --json '{"name": "olga@example.com", "password": "a long password"}'
    curl 127.0.0.1:8080/people --oauth2-bearer OLGA_TOKEN --json '{"name": "rae@example.com"}'
    curl -X PUT 127.0.0.1:8080/boards/animal_care/reviewers/RAE_ID --oauth2-bearer OLGA_TOKEN
    curl 127.0.0.1:8080/password --json '{"code": "CODE", "password": "another long password"}'
    curl 127.0.0.1:8080/login --json '{"name": "rae@example.com", "password": "another long password"}'

Anyone with an account can register a project, and is then its teacher. Here that's the organizer.

    curl 127.0.0.1:8080/projects --oauth2-bearer OLGA_TOKEN --json '{"title": "Mice in mazes", "student": "Sam", "hazards": ["animals"]}'
    curl -T plan.pdf 127.0.0.1:8080/projects/PROJECT_ID/protocol --oauth2-bearer OLGA_TOKEN
    curl 127.0.0.1:8080/boards/animal_care/queue --oauth2-bearer RAE_TOKEN
    curl -o read.pdf 127.0.0.1:8080/projects/PROJECT_ID/protocol/SHA256 --oauth2-bearer RAE_TOKEN
    curl -X PUT 127.0.0.1:8080/projects/PROJECT_ID/decisions/animal_care --oauth2-bearer RAE_TOKEN --json '{"verdict": "approve", "sha256": "SHA256"}'
    curl '127.0.0.1:8080/projects?status=cleared' --oauth2-bearer OLGA_TOKEN
    curl 127.0.0.1:8080/projects/PROJECT_ID/history --oauth2-bearer OLGA_TOKEN

## Routes

| Route | Who | What |
|-|-|-|
| `POST /login`, `/forgot`, `/password` | Anyone | Log in, have a code mailed to `name`, or set a `password` with a `code` |
| `GET /healthz` | Anyone | Readiness |
| `POST /logout` | Signed in | End the session |
| `GET`, `POST /people` | Organizer | List people, or invite the address in `name` |
| `PATCH /people/:id` | Organizer | Set `disabled`. For another organizer, the caller has to be the one in `ORGANIZER_EMAIL` |
| `POST /people/:id/handover` | Organizer | Pass their projects, except withdrawn ones, to the person whose id is in `to`. The reply's `moved` has the projects' ids, oldest first |
| `GET /boards/:board/reviewers` | Organizer | List a board's reviewers |
| `PUT`, `DELETE /boards/:board/reviewers/:id` | Organizer | Seat or unseat one |
| `POST /projects` | Signed in | Register a project with its `title`, `student` and `hazards` |
| `GET /projects`, `/projects/:id` | Signed in | The projects that the caller may see. The list takes `?status=` and `?dropped=true` |
| `GET /projects/:id/history` | Whoever may see it | Its entries, oldest first |
| `PUT /projects/:id/hazards` | Its teacher | Replace its `hazards` |
| `PUT /projects/:id/protocol` | Its teacher | Upload the PDF, as the request's body |
| `DELETE /projects/:id` | Its teacher | Withdraw it, for good. Nothing is deleted |
| `GET /projects/:id/protocol/:sha256` | Whoever may see it | Download its current file, or an earlier one |
| `GET /boards/:board/queue` | Its reviewers | The projects that wait for the board, oldest upload first |
| `GET /boards/:board/events` | Its reviewers | Server-sent events. Read the queue again at each `changed` |
| `PUT /projects/:id/decisions/:board` | Its reviewers | Give a `verdict` (`approve` or `send_back`) on a `sha256`, with an optional `comment` |

A project's `status` is `awaiting_protocol`, `in_review`, `sent_back`, `cleared` or `withdrawn`.
Lists of people, projects and entries have `items` and `next`, and take `?from=NEXT` and `?limit=`
(50, and at most 200).

A project's `dropped_objections` are the boards that it no longer needs, and whose latest decision
on it is a send-back. The organizer is emailed when a change adds any, and `?dropped=true` lists the
projects that have some, withdrawn or not.

An entry has its `number`, its time in `at`, whoever acted in `by_id` and `by`, and the `hazards`,
`sha256` and `status` just after it. Its `kind` is `registered`, `flags_changed`, `uploaded`,
`decided`, `withdrawn` or `handed_over`. A decision's also has `board`, `verdict` and `comment`, and
a handover's has the two teachers in `from_id` and `to_id`.

## What's proved

The rules under "Whatever the route" are proved of every change that's saved. The others are proved
of the code that the routes call. That each route calls it with the real caller and what was sent,
and then saves or sends its answer, is only tested. A change that these rules accept can still be
refused by a limit, such as the one on a person's changes in a day.

**Clearing a project**
- A project's status is "cleared" exactly when it isn't withdrawn, it has a protocol, and every
  board that its current flags require has an unrevoked approval with that file's hash. So one with
  a protocol and no flags is cleared without review. Its other statuses, its standing with each
  board and its dropped objections are proved exactly too.
- The flags require the boards in the table above, so adding one never removes a board. A withdrawn
  project needs none. Changing the flags never alters a decision.
- Uploading a different file ends every approval and send-back. Sending the current one again keeps
  them, and its time of upload. Either way, the copy that was sent becomes the current file.
- A decision has the verdict and the hash that were sent.
- A decision by one of the board's reviewers is accepted exactly when the board is required, the
  hash is the current file's, the reviewer isn't the teacher, and no other reviewer's send-back
  stands. The route has refused any old teacher by then. That it mistakes nobody else for one is
  only tested.

**Handing projects over**
- A handover between two valid teachers is accepted exactly when the organizer asks for it and it
  leaves the new teacher at most 1,000 projects.
- It moves and lists just the old teacher's projects that aren't withdrawn. Each gets the new
  teacher and one entry, and no other project, history or earlier file changes.
- Refusing a teacher who isn't valid is only tested. So are the order of `moved`, and that a
  refused handover saves nothing.

**Whatever the route,** including one that's added later:
- Only its teacher changes a project's flags or file or withdraws it, and its title and student
  never change.
- A project's teacher changes only in a change by the organizer, whose entry is a handover that
  names both teachers. That change leaves its flags, file, decisions and status as they were.
- No project is removed, and a withdrawn one never changes or gains an entry.
- A change that alters a project adds exactly one entry, under the next number, unless it only
  replaces the stored copy of the current file, which adds none. The entry has the true time,
  `by_id`, kind, flags, hash and status, and for a decision, the board, verdict and comment that
  were saved. The address in `by` is only tested. So is the entry for a decision that repeats the
  last in the same instant, since that alters nothing.
- No entry is ever altered or removed. A project keeps each file that it has had, under its hash,
  and gains no earlier file that it didn't have.
- A decision is given only by someone who, at that time, sits on the board, isn't the teacher, and
  isn't found among the project's old teachers. Finding those in its history is only tested. Whoever
  decided may be handed the project afterward.
- Until its file is replaced, a send-back is lifted only by its author. It holds the project back
  only while its board is required, which the teacher's flags decide.
- When a project joins a board's queue, leaves it or changes while it's there, other than in its
  file's stored copy, the queue is marked as changed. Sending the live event to its reviewers is
  only tested.

**What people are shown**
- Looking a project up succeeds exactly for its teacher, the organizer and the reviewers of the
  boards that it needs. Anyone else gets the very same refusal as if it didn't exist. What a write
  is sent when it's repeated under an idempotency key is only tested.
- Its history and its files open for exactly the same people, and have only that project's entries
  and files. An entry is shown with its stored number, time, author, flags, hash and status, and a
  handover's with its two teachers. Showing its kind and its decision, and that a history's pages
  are whole and in order, are only tested.
- A page of the list has only projects that the caller may see and that `?status=` and `?dropped=`
  ask for, and its filter drops no such project.
- A board's queue opens exactly for its reviewers. It holds every project that waits for the board,
  and no other. Cutting a list or a queue into pages that miss nothing, and their order, are only
  tested.
- A project's reply has its true `teacher_id`, `status`, `hazards`, `required_boards`,
  `dropped_objections` and protocol hash. For each required board it has the true `standing`, and
  the last decision's verdict, hash and `is_revoked`. Its other fields, the order of its lists, and
  writing it as JSON are only tested.

**Notices**
- A change concerns a board exactly when the board starts or stops being required, or while it's
  required, its verdict or the file changes.
- Each reviewer on such a board is due a notice. So is the teacher, if the change concerns any
  board, or hands her a project that's sent back. Nobody else is, so each of them could see the
  project before the change or after it.
- When a change drops objections, each organizer is also due a notice, which names just the boards
  that it dropped. Nobody else is due that one.
- Only who is due a notice is proved. That every change queues its notices, once each, is only
  tested. So are the mail's address, wording, sending and order, and that a teacher's waiting notice
  goes to the new teacher after a handover.

That a file downloads once its upload is accepted, and that a notice is tried for three days, are
only tested.

The proofs trust the server library's sign-in, store, indexes, job queue and file hashes, and that
it keeps a file while a row holds it. They say nothing of a damaged disk, of a request that panics,
or of what a request's timing gives away.

## What's only tested or checked at run time

Every change is checked for the limits on a teacher's projects and on a person's changes in a day,
and for a seat that's changed by anyone but the organizer. Every download is checked to be of a file
with the hash in its address. The rest is tested on the real server in a simulation: the routes,
PDF-only uploads, downloads, live events, mail, accounts, races between reviewers, uploads and
handovers, and crashes.

- Generated runs have three projects, changing seats, handovers, withdrawals, restarts and
  damaged files. After each step, earlier writes are repeated, and everyone's lists, queues,
  histories, downloads, live events and number of mails are compared with a plain model. Each file
  has to be on the disk once.
- Generated restarts under different organizers' addresses check who may disable and enable whom.
- The relay refuses everyone or one reviewer, with any code and for up to three days, and every
  notice has to arrive.
- After any two changes to a project, with mail held up, each person's last mail has to be true.
- Outsiders try every route but logging in, with and without a project that's hidden from them, and
  have to be sent the same. That covers a list's pages and cursors, which the proofs don't.
- test/run.stet gives the built program the largest file, a teacher's most projects and changes, and
  a history of 3,000 of the longest comments.
- test/handover.stet has it hand over 1,000 of the largest projects at once.
- test/upgrade.stet starts it on data that was saved before projects had histories, and
  test/upgrade_handovers.stet on data with two organizers and an old teacher's approval.

Nothing here tests the limit of 10 GiB on a teacher's files, which the library applies, whose files
count toward it after a handover, or a real mail relay.
