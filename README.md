# Science Fair Safety Review

A science fair has to check any student project that involves people, animals, chemicals or microbes
before judging day. This HTTP service keeps track of that. A teacher registers a project, ticks its
hazard flags and uploads its research protocol as a PDF. The flags decide which boards have to
review it, and the project is cleared once each of them has approved its current file.

| Hazard flag | Board |
|-|-|
| `people` | `human_subjects` |
| `animals` | `animal_care` |
| `chemicals`, `microbes` | `scientific_review` |

A reviewer approves a file or sends it back, and a revised file revokes the older one's approvals.
Reviewers' queues update live, and the teacher and the reviewers concerned are emailed whenever the
needed approvals change. Each project keeps its history and every file that it has had, even after
it's withdrawn.

The fair's organizer invites everyone else and seats the reviewers. When a teacher leaves, the
organizer hands her projects to someone else, and their reviews carry on. The new teacher is emailed
about each one that's sent back.

## Clearing a first project

Run these commands in one shell, from this folder. They need `stet`, `curl` and `jq`.

First build the server, and start it on an empty folder, with Olga as the organizer. `SMTP=log` has
it write mail to its log instead of sending it.

```sh
stet build
demo=$(mktemp -d)
DATA=$demo/data SMTP=log MAIL_FROM=fair@example.com \
  ORGANIZER_EMAIL=olga@example.com ORGANIZER_PASSWORD='a long password' tmp/main 2> "$demo/log" &
server=$!
fair=http://127.0.0.1:8080
curl -s -o /dev/null --retry 5 --retry-connrefused $fair/healthz
```

Olga logs in, invites Rae, and seats her on the animal-care board.

```sh
olga=$(curl -s $fair/login --json '{"name": "olga@example.com", "password": "a long password"}' |
  jq -r .token)
rae_id=$(curl -s $fair/people --oauth2-bearer $olga --json '{"name": "rae@example.com"}' |
  jq -r .id)
curl -s -X PUT $fair/boards/animal_care/reviewers/$rae_id --oauth2-bearer $olga
```

Rae chooses a password with the code in her mail, and logs in.

```sh
until grep -q 'Use this code' "$demo/log"; do sleep 1; done
code=$(grep -A 2 'Use this code' "$demo/log" | awk 'END { print $NF }')
curl -s $fair/password --json '{"code": "'$code'", "password": "another password"}'
rae=$(curl -s $fair/login --json '{"name": "rae@example.com", "password": "another password"}' |
  jq -r .token)
```

Anyone with an account can register a project, and is then its teacher. Here Olga does, and uploads
a tiny stand-in for a PDF. This prints `in_review`.

```sh
id=$(curl -s $fair/projects --oauth2-bearer $olga \
  --json '{"title": "Mice in mazes", "student": "Sam", "hazards": ["animals"]}' | jq -r .id)
printf '%s\n' '%PDF-1.7' 'The mice have food and water.' > "$demo/plan.pdf"
curl -s -T "$demo/plan.pdf" $fair/projects/$id/protocol --oauth2-bearer $olga | jq -r .status
```

Rae finds the file's hash in her queue, reads that file and approves it. This prints the file, and
then `cleared`.

```sh
sha256=$(curl -s $fair/boards/animal_care/queue --oauth2-bearer $rae |
  jq -r '.items[0].protocol.sha256')
curl -s $fair/projects/$id/protocol/$sha256 --oauth2-bearer $rae
curl -s -X PUT $fair/projects/$id/decisions/animal_care --oauth2-bearer $rae \
  --json '{"verdict": "approve", "sha256": "'$sha256'"}' | jq -r .status
```

Olga lists the projects that are cleared, reads this one's history, and stops the server.

```sh
curl -s "$fair/projects?status=cleared" --oauth2-bearer $olga | jq -r '.items[].title'
curl -s $fair/projects/$id/history --oauth2-bearer $olga | jq -r '.items[].kind'
kill $server
```

## Running a real fair

The server listens on `HOST`:`PORT` (127.0.0.1:8080), and keeps its data in the folder `DATA`
(data/). When it's deployed, set `HOSTS` to the server's names.

To send mail, set `SMTP` to a relay's host:port, and if the relay needs a login, set `SMTP_LOGIN` to
user:password@host. A notice that can't be sent, or that the relay refuses for any reason, is tried
again for three days, and then given up. It arrives within an hour of the relay accepting mail
again.

To upgrade, start the new release on the same data, which opens as it is, with any notices that are
waiting. Back it up first, since the earlier release may not open it afterward.

To replace the organizer, restart with her successor's `ORGANIZER_EMAIL` and `ORGANIZER_PASSWORD`.
A successor needs an address with no account, since a teacher's or a reviewer's makes nobody an
organizer. The former one keeps her rights until her successor disables her.

## Routes

| Route | Who | What |
|-|-|-|
| `POST /login`, `/forgot`, `/password` | Anyone | Log in, have a code mailed to `name`, or set a `password` with a `code` |
| `GET /healthz` | Anyone | Readiness |
| `POST /logout` | Signed in | End the session |
| `GET`, `POST /people` | Organizer | List people, or invite the address in `name` |
| `PATCH /people/:id` | Organizer | Set `disabled`. For another organizer, the caller has to be the one in `ORGANIZER_EMAIL` |
| `POST /people/:id/handover` | Organizer | Pass their projects, except withdrawn ones, to the person whose id is in `to`. The reply's `moved` has the projects' ids, oldest first |
| `GET /boards/:board/reviewers` | Organizer | List a board's reviewers |
| `PUT`, `DELETE /boards/:board/reviewers/:id` | Organizer | Seat or unseat one |
| `POST /projects` | Signed in | Register a project with its `title`, `student` and `hazards` |
| `GET /projects`, `/projects/:id` | Signed in | The projects that the caller may see. The list takes `?status=` and `?dropped=true` |
| `GET /projects/:id/history` | Whoever may see it | Its entries, oldest first |
| `PUT /projects/:id/hazards` | Its teacher | Replace its `hazards` |
| `PUT /projects/:id/protocol` | Its teacher | Upload the PDF, as the request's body |
| `DELETE /projects/:id` | Its teacher | Withdraw it, for good. Nothing is deleted |
| `GET /projects/:id/protocol/:sha256` | Whoever may see it | Download its current file, or an earlier one |
| `GET /boards/:board/queue` | Its reviewers | The projects that wait for the board, oldest upload first |
| `GET /boards/:board/events` | Its reviewers | Server-sent events. Read the queue again at each `changed` |
| `PUT /projects/:id/decisions/:board` | Its reviewers | Give a `verdict` (`approve` or `send_back`) on a `sha256`, with an optional `comment` |

A project's `status` is `awaiting_protocol`, `in_review`, `sent_back`, `cleared` or `withdrawn`.
Lists of people, projects and entries have `items` and `next`, and take `?from=NEXT` and `?limit=`
(50, and at most 200).

A project's `dropped_objections` are the boards that it no longer needs, and whose latest decision
on it is a send-back, even of an earlier file. They don't affect its status. The organizer is
emailed when a change adds any, and `?dropped=true` lists the projects that have some, withdrawn or
not.

An entry has its `number`, its time in `at`, whoever acted in `by_id` and `by`, and the `hazards`,
`sha256` and `status` just after it. Its `kind` is `registered`, `flags_changed`, `uploaded`,
`decided`, `withdrawn` or `handed_over`. A decision's also has `board`, `verdict` and `comment`, and
a handover's has the two teachers in `from_id` and `to_id`.

## What's proved

`stet prove` shows that each statement here holds for every input. Those under "Whatever the route"
are proved of every change that's saved, and the others of the code that the routes call. A change
that they accept can still be refused by a limit, such as the one on a person's changes in a day.

**Clearing a project**
- A project's status is "cleared" exactly when it isn't withdrawn, it has a protocol, and every
  board that its current flags require has an unrevoked approval with that file's hash. So one with
  a protocol and no flags is cleared without review. Its other statuses, its standing with each
  board and its dropped objections are proved exactly too.
- The flags require the boards in the table above, so adding one never removes a board. A withdrawn
  project needs none. Changing the flags never alters a decision.
- Uploading a different file ends every approval and send-back. Sending the current one again keeps
  them, and its time of upload. Either way, the copy that was sent becomes the current file.
- Someone may decide for a board exactly when they may see the project, sit on that board, aren't
  its teacher, and aren't found among its old teachers.
- Their decision is accepted exactly when the board is required, the hash is the current file's, and
  no other reviewer's send-back stands. It has the verdict and the hash that were sent. Saving it
  adds one true entry, even if it repeats the last in the same instant.

**Handing projects over**
- A handover between two valid teachers is accepted exactly when the organizer asks for it and it
  leaves the new teacher at most 1,000 projects.
- It moves and lists just the old teacher's projects that aren't withdrawn. Each gets the new
  teacher and one entry, and no other project, history or earlier file changes.

**Whatever the route,** including one that's added later
- Only its teacher changes a project's flags or file or withdraws it, and its title and student
  never change.
- A project's teacher changes only in a change by the organizer, whose entry is a handover that
  names both teachers. That change leaves its flags, file, decisions and status as they were.
- No project is removed, and a withdrawn one never changes or gains an entry.
- A change that alters a project adds exactly one entry, under the next number, unless it only
  replaces the stored copy of the current file, which adds none. The entry has the true time,
  `by_id`, kind, flags, hash and status, and for a decision, the board, verdict and comment that
  were saved.
- No entry is ever altered or removed. A project keeps each file that it has had, under its hash,
  and gains no earlier file that it didn't have.
- A decision is given only by someone who, at that time, sits on the board, isn't the teacher, and
  isn't found among the project's old teachers. Whoever decided may be handed the project afterward.
- Until its file is replaced, a send-back is lifted only by its author. It holds the project back
  only while its board is required, which the teacher's flags decide.
- When a project joins a board's queue, leaves it or changes while it's there, other than in its
  file's stored copy, the queue is marked as changed.

**What people are shown**
- Looking a project up succeeds exactly for its teacher, the organizer and the reviewers of the
  boards that it needs. Anyone else gets the very same refusal as if it didn't exist.
- Its history and its files open for exactly the same people, and have only that project's entries
  and files. An entry is shown with its stored number, time, author, flags, hash and status, and a
  handover's with its two teachers.
- A page of the list has only projects that the caller may see and that `?status=` and `?dropped=`
  ask for, and its filter drops no such project.
- A board's queue opens exactly for its reviewers. It holds every project that waits for the board,
  and no other.
- A project's reply has its true `teacher_id`, `status`, `hazards`, `required_boards`,
  `dropped_objections` and protocol hash. For each required board it has the true `standing`, and
  the last decision's verdict, hash and `is_revoked`.

**Who is due a notice**
- A change concerns a board exactly when the board starts or stops being required, or while it's
  required, its verdict or the file changes.
- Each reviewer on such a board is due a notice. So is the teacher, if the change concerns any
  board, or hands her a project that's sent back. Nobody else is, so each of them could see the
  project before the change or after it.
- When a change drops objections, each organizer is also due a notice, which names just the boards
  that it dropped. Nobody else is due that one.

The proofs trust the server library's sign-in, store, indexes, job queue and file hashes, and that
it keeps a file while a row holds it. They say nothing of a damaged disk, of a request that panics,
or of what a request's timing gives away.

## What's checked as it runs

Every change is checked for the limits on a teacher's projects and on a person's changes in a day,
and for a seat that's changed by anyone but the organizer. Every download is checked to be of a file
with the hash in its address.

## What's only tested

None of the following is proved. `stet test` tries it on the real server in a simulation, with races
between reviewers, uploads and handovers, and with crashes.

- Each route calls the proved code with the real caller and what was sent, and then saves or sends
  its answer. That includes a decision that repeats the last in the same instant, which alters
  nothing that the store's rules could see.
- People are invited, sign in, and are disabled and enabled as NOTES.md says.
- Only a PDF is accepted, and a file downloads once its upload is accepted.
- A project's old teachers are all found in its history, and nobody else is mistaken for one.
- A handover to a teacher who isn't valid is refused, and a refused handover saves nothing. The ids
  in `moved` are in order.
- An entry has the right address in `by`, and is shown with its kind and its decision.
- A project's reply has its other fields right and its lists in order, and is written as JSON.
- The pages of a list, a queue or a history miss nothing, and are in order.
- A write that's repeated under an idempotency key gets its first reply, or 404 if the caller may no
  longer see the project.
- A queue that's marked as changed sends its reviewers a live event.
- Every change queues the notices that are due, once each. They have the right address and wording,
  are sent in the order that NOTES.md gives, and are tried for three days. A teacher's waiting
  notice goes to the new teacher after a handover.

Beside the tests of single cases, these look more widely.

- Generated runs have three projects, changing seats, handovers, withdrawals, restarts and damaged
  files. After each step, earlier writes are repeated, and everyone's lists, queues, histories,
  downloads, live events and number of mails are compared with a plain model. Each file has to be on
  the disk once.
- Generated restarts under different organizers' addresses check who may disable and enable whom.
- The relay refuses everyone or one reviewer, with any code and for up to three days, and every
  notice has to arrive.
- After any two changes to a project, with mail held up, each person's last mail has to be true.
- Outsiders try every route but logging in, with and without a project that's hidden from them, and
  have to be sent the same. That covers a list's pages and cursors, which the proofs don't.

`stet test --scripts` also runs the built program.

- test/run.stet gives it the largest file, a teacher's most projects and changes, and a history of
  3,000 of the longest comments.
- test/handover.stet has it hand over 1,000 of the largest projects at once.
- test/upgrade.stet starts it on data that was saved before projects had histories,
  test/upgrade_handovers.stet on data with two organizers and an old teacher's approval, and
  test/upgrade_notices.stet on data with a waiting notice of each kind.

Nothing here tests the limit of 10 GiB on a teacher's files, which the library applies, whose files
count toward it after a handover, or a real mail relay.
