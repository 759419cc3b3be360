# Notes

## Open questions
1. **Should an old teacher who may no longer see a project get 403 `own_project` for a decision on
   it?** Any decision of hers is meant to. But by rule 6 the project is hidden from her, so today
   she gets 404, as if it didn't exist.

## Rules that must always hold
1. A project is cleared only when every board that its current flags require has approved its
   current file.
2. An approval is for the file that the reviewer read, and stops counting as soon as a different
   file becomes current.
3. Adding a hazard flag never removes a board from those required.
4. Removing a flag never revokes an approval from a board that is still required.
5. Only a board's own reviewers decide for it, and only a project's teacher changes its flags or
   its file.
6. Nobody sees a project, its history or its files but its teacher, the organizer and the reviewers
   of the boards it needs.
7. When the approvals that a project needs change, its teacher and the reviewers concerned are told.
8. Each accepted change to a project adds exactly one true entry to its history, and no entry, or
   file that one names, is ever altered or lost.
9. A withdrawn project is never cleared, and never changes again.
10. A project's teacher changes only by the organizer's handover.
11. A handover changes no project's flags, files, decisions or status.
12. A refused handover changes nothing.
13. Nobody decides on a project that is, or ever was, theirs.
14. No notice is given up for a relay's refusal or outage before three days have passed.
15. A file downloads, byte for byte, once its upload is accepted, short of later damage to the disk.

## Other rules
- A project with no protocol isn't cleared, even if it has no flags.
- A project that has a protocol and no flags is cleared, even if a board had sent it back.
- Uploading the very same file again isn't a revision. It revokes nothing, mails nobody and keeps
  the project's place in queues.
- Each accepted upload replaces the project's stored copy of that file, which mends one that's
  damaged and gets 503. A repeat under an idempotency key isn't a new upload, and mends nothing.
- Going back to an earlier file is a revision, and needs new approvals. The project still keeps just
  one copy of that file. A decision on an earlier file is refused.
- A second flag for the same board needs no new approval.
- A project's reply has each required board's latest decision. A revoked one is still shown, marked
  `is_revoked`, until the board decides again.
- Every accepted decision is an entry in the history, even one that repeats the last, and so is a
  change of flags that mails nobody. A refused request, a repeat under an idempotency key, the same
  flags and the current file add nothing.
- A project that was saved before histories were kept starts its own at its next change, as number
  1. The file that it had then is kept too.
- A file counts as a PDF if it begins as one does. Anything else gets 415.
- One reviewer decides for the whole board.
- A project's teacher, or anyone who has been, gets 403 `own_project` for any decision on it,
  whether or not they sit on that board. If they may no longer see it, they get 404 like anyone
  else. On the board, they still have it in their queue, and are mailed about it.
- Any of a board's reviewers can replace its approval with a send-back. A send-back stands until
  its author replaces it or the file is revised, and the board's other reviewers get 409.
- A project that one board has sent back stays in the other boards' queues.
- A board's decision is kept while the board isn't required, and counts again if the flag returns,
  unless the file has been revised meanwhile.
- A decision still counts after its reviewer is unseated or disabled, or is handed the project. In
  that last case, a send-back stands until the file is revised. A decision that an old teacher gave
  under an earlier release counts too.
- The needed approvals change when a board starts or stops being required, when a required board's
  verdict changes, and when it gets a new file. The teacher then gets one mail, and so does each
  reviewer on each such board, unless they've since been unseated or disabled.
- A teacher who sits on such a board gets both the teacher's mail and the reviewer's.
- A board's live event comes when a project joins its queue, leaves it, or changes while it's there,
  as by a handover. The stream ends when its reviewer is unseated, and in about 30 seconds if they
  log out or are disabled.
- A notice says where the project stands, and who its teacher is, as it's sent. Each reviewer's or
  organizer's notices go to the relay one at a time, so the last one has the latest news. So do the
  teacher's notices about the projects that one person registered, whoever has them now.
- A handover sends the new teacher one notice for each moved project that's sent back, whether or
  not the old teacher was told, and causes no other mail. A teacher's notice that's still waiting,
  even an earlier handover's, goes to the new teacher too, and not to the old one.
- In a notice, a title or a student's name stays on one line, and every line of a comment is quoted.
  Control characters and marks of direction become spaces.
- A dropped objection is a board that the project no longer needs, and whose latest decision on it
  is a send-back, even of an earlier file. It doesn't affect the status.
- Each change that drops any objection sends the organizer one notice, besides any that she gets as
  teacher or reviewer. It has the project's title, id and student, its teacher's address, and the
  boards that this change dropped. If there are several organizers, each gets one, unless she's
  disabled.
- The organizer isn't told of a notice that's given up, a board with no reviewer, or the projects of
  a teacher who has left.
- A notice may arrive twice. Its three days count from its first try that fails. One that an earlier
  release gave up isn't sent again.
- A notice that the relay refuses holds up nobody else's. But all of them wait while the relay is
  down, or refuses the server's login or its sender.
- Only the organizer whose address the server is running with disables or enables another
  organizer, and nobody disables her. The rest get 403. With a teacher's or a reviewer's address, or
  none, nobody can. A restart enables nobody, even the organizer whom it names.
- An address that can't be mailed, such as one with `%` or `!`, can't be invited or be the
  organizer's.
- A withdrawn project keeps its flags, files and history, and needs no board, so only its teacher
  and the organizer see it. Its teacher's further changes get 409 `withdrawn`. The list leaves it
  out, unless `?status=withdrawn` or `?dropped=true` asks for it.
- A project's title and student can't be changed.
- Withdrawn projects stay with the old teacher at a handover. She still sees them unless she's
  disabled, and the new teacher doesn't.
- A handover keeps each project's place in lists and queues. The old teacher then sees it only if
  she's the organizer or sits on a board that it needs.
- A handover is refused, in this order, with 403 for anyone but the organizer, 404 for an unknown
  person, 400 `bad_teacher` for a new teacher who's unknown, disabled or the same person, and 409
  past a limit. The new teacher may be the organizer, or an invitee with no password yet.
- A project that someone may not see gets 404.
- A write that's repeated under its `idempotency-key` within a day gets its first reply, and isn't
  done again. A reviewer or an old teacher who may no longer see the project gets 404 instead.
- The limits are 25 MiB for a protocol, 200 characters for a title or a student's name, 4,000 for a
  comment, and 1,000 projects and 10 GiB of files for each teacher. Withdrawn projects and earlier
  files count. The server library also stops a teacher at 100,000 files, with 507. A teacher who
  reaches one of these goes on with a new account.
- A project that's handed over counts toward its new teacher's 1,000, and no longer the old one's.
  Its files go on counting toward the 10 GiB of whoever last uploaded each.
- Each person can make 3,000 changes to projects in a day, which begins with their first. Past that
  they get 409. Registering, changing flags, uploading, deciding and withdrawing all count, unless
  they're refused or change nothing. A handover is one of the organizer's for each project it moves.
