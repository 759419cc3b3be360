# Science Fair Safety Review

An HTTP service that sends each student project's protocol through the review boards that its
hazard flags require. A teacher uploads the protocol as a PDF, and reviewers approve it or send it
back. A revised file revokes the older one's approvals. Reviewers' queues update live, and the
teacher and the reviewers concerned are emailed whenever the needed approvals change.

| Hazard flag | Board |
|-|-|
| `people` | `human_subjects` |
| `animals` | `animal_care` |
| `chemicals`, `microbes` | `scientific_review` |

## Running it

    stet build
    SMTP=log MAIL_FROM=fair@example.com \
      ORGANIZER_EMAIL=olga@example.com ORGANIZER_PASSWORD='a long password' tmp/main

It listens on `HOST`:`PORT` (127.0.0.1:8080), and keeps its data in the folder `DATA` (data/).
`SMTP=log` prints mail in the log. To send it, set `SMTP` to a relay's host:port, and if it needs a
login, `SMTP_LOGIN` to user:password@host. When it's deployed, set `HOSTS` to the server's names.

The organizer logs in, invites a reviewer and seats her on a board. She chooses her password with
the code in her mail. Words in capitals come from earlier replies.

    curl 127.0.0.1:8080/login --json '{"name": "olga@example.com", "password": "a long password"}'
    curl 127.0.0.1:8080/people --oauth2-bearer OLGA_TOKEN --json '{"name": "rae@example.com"}'
    curl -X PUT 127.0.0.1:8080/boards/animal_care/reviewers/RAE_ID --oauth2-bearer OLGA_TOKEN
    curl 127.0.0.1:8080/password --json '{"code": "CODE", "password": "another long password"}'
    curl 127.0.0.1:8080/login --json '{"name": "rae@example.com", "password": "another long password"}'

Anyone with an account can register a project, and is then its teacher. Here that's the organizer.

    curl 127.0.0.1:8080/projects --oauth2-bearer OLGA_TOKEN --json '{"title": "Mice in mazes", "student": "Sam", "hazards": ["animals"]}'
    curl -T plan.pdf 127.0.0.1:8080/projects/PROJECT_ID/protocol --oauth2-bearer OLGA_TOKEN
    curl 127.0.0.1:8080/boards/animal_care/queue --oauth2-bearer RAE_TOKEN
    curl -o read.pdf 127.0.0.1:8080/projects/PROJECT_ID/protocol/SHA256 --oauth2-bearer RAE_TOKEN
    curl -X PUT 127.0.0.1:8080/projects/PROJECT_ID/decisions/animal_care --oauth2-bearer RAE_TOKEN --json '{"verdict": "approve", "sha256": "SHA256"}'
    curl '127.0.0.1:8080/projects?status=cleared' --oauth2-bearer OLGA_TOKEN

## Routes

| Route | Who | What |
|-|-|-|
| `POST /login`, `/forgot`, `/password` | Anyone | Log in, have a code mailed to `name`, or set a `password` with a `code` |
| `GET /healthz` | Anyone | Readiness |
| `POST /logout` | Signed in | End the session |
| `GET`, `POST /people` | Organizer | List people, or invite the address in `name` |
| `PATCH /people/:id` | Organizer | Set `disabled` |
| `GET /boards/:board/reviewers` | Organizer | List a board's reviewers |
| `PUT`, `DELETE /boards/:board/reviewers/:id` | Organizer | Seat or unseat one |
| `POST /projects` | Signed in | Register a project with its `title`, `student` and `hazards` |
| `GET /projects`, `/projects/:id` | Signed in | The projects that the caller may see. The list takes `?status=` |
| `PUT /projects/:id/hazards` | Its teacher | Replace its `hazards` |
| `PUT /projects/:id/protocol` | Its teacher | Upload the PDF, as the request's body |
| `DELETE /projects/:id` | Its teacher | Withdraw it |
| `GET /projects/:id/protocol/:sha256` | Whoever may see it | Download the current file |
| `GET /boards/:board/queue` | Its reviewers | The projects that wait for the board, oldest upload first |
| `GET /boards/:board/events` | Its reviewers | Server-sent events. Read the queue again at each `changed` |
| `PUT /projects/:id/decisions/:board` | Its reviewers | Give a `verdict` (`approve` or `send_back`) on a `sha256`, with an optional `comment` |

A project's `status` is `awaiting_protocol`, `in_review`, `sent_back` or `cleared`. Lists of people
and projects have `items` and `next`, and take `?from=NEXT` and `?limit=` (50, and at most 200).

## What's proved

- A project's status is "cleared" exactly when it has a protocol, and every board that its current
  flags require has an unrevoked approval with that file's hash.
- Uploading a different file ends every approval. A decision is recorded only for the current file.
- The flags require the boards in the table above, so adding one never removes a board. Changing
  the flags never alters a decision.
- Whatever the route, only its teacher changes a project's flags or file, and a decision comes into
  force only by someone who sits on that board and isn't the teacher.
- Looking up or listing projects gives a person only their own and those that need a board of
  theirs, unless they're the organizer.
- A board is picked for a notice whenever it starts or stops being required, its approval starts or
  stops being needed, or the file that it has to judge changes. Queuing the notices for its
  reviewers and the teacher, and sending them, is only tested.

The proofs trust the server library's sign-in, store and file hashes.

## What's only tested or checked at run time

Every change is checked for the limit on a teacher's projects, and for a seat that's changed by
anyone but the organizer. The rest is tested on the real server in a simulation: that routes pass on
what they're sent, PDF-only uploads, downloads, queues, live events, mail, accounts, races between
reviewers and uploads, and crashes. Generated histories are compared with a plain model, and
test/run.stet gives the built program the largest file and a teacher's most projects.
