# Notes

## Rules that must always hold
1. A project is cleared only when every board that its current flags require has approved its
   current file.
2. An approval is for the file that the reviewer read, and stops counting as soon as a different
   file becomes current.
3. Adding a hazard flag never removes a board from those required.
4. Removing a flag never revokes an approval from a board that is still required.
5. Only a board's own reviewers decide for it, and only a project's teacher changes its flags or
   its file.
6. Nobody sees a project, its history or its files but its teacher, the organizer and the reviewers
   of the boards it needs.
7. When the approvals that a project needs change, its teacher and the reviewers concerned are told.
8. Each accepted change to a project adds exactly one true entry to its history, and no entry, or
   file that one names, is ever altered or lost.
9. A withdrawn project is never cleared, and never changes again.
10. A project's teacher changes only by the organizer's handover.
11. A handover changes no project's flags, files, decisions or status.
12. A refused handover changes nothing.
13. Nobody decides on a project that is, or ever was, theirs.
14. No notice is given up for a relay's refusal or outage before three days have passed.
15. A file downloads, byte for byte, once its upload is accepted, short of later damage to the disk.

## Other rules

### Files
- A file counts as a PDF if it begins as one does. Anything else gets 415.
- Each accepted upload replaces the project's one stored copy of that file, which mends one that's
  damaged and gets 503. If it's the current file, nothing else happens, so nobody is mailed and the
  project keeps its place in queues.
- Going back to an earlier file is a revision, and needs new approvals.

### Decisions
- One reviewer decides for the whole board, and for every flag that requires it, even a later one.
- Any of a board's reviewers can replace its approval with a send-back. While a send-back stands,
  the board's other reviewers get 409, and the project stays in the other boards' queues.
- A decision counts until it's replaced or the file is revised, even if its reviewer is unseated,
  disabled or handed the project, or gave it as an old teacher under an earlier release. It's kept
  while its board isn't required, and counts again if the flag returns.
- A revoked decision is still shown, marked `is_revoked`, until the board decides again.
- A project's teacher, or anyone who has been, gets 403 `own_project` for any decision on it,
  whether or not they sit on that board. On the board, they still have it in their queue, and are
  mailed about it.

### Seeing a project
- Anyone who may not see a project gets 404 for it. That includes an old teacher who sends a
  decision on it.
- A write that's repeated under its `idempotency-key` within a day gets its first reply, and isn't
  done again, so it adds no entry and mends no file. Someone who may no longer see the project gets
  404 instead.
- A board's live stream ends when its reviewer is unseated, and in about 30 seconds if they log out
  or are disabled.

### History and withdrawal
- Every accepted decision is an entry, even one that repeats the last. Sending the flags that a
  project already has adds none.
- A project that was saved before histories were kept starts its own at its next change, as number
  1. The file that it had then is kept too.
- A withdrawn project keeps its flags, and its teacher's further changes get 409 `withdrawn`. The
  list leaves it out, unless `?status=withdrawn` or `?dropped=true` asks for it.

### Handovers
- A handover is refused, in this order, with 403 for anyone but the organizer, 404 for an unknown
  person, 400 `bad_teacher` for a new teacher who's unknown, disabled or the same person, and 409
  past a limit. The new teacher may be the organizer, or an invitee with no password yet.
- A moved project keeps its place in lists and queues.

### Notices
- A change sends a person one mail for each part that they have in it: as the teacher, as a reviewer
  on each board that it concerns, and as an organizer. Nobody is mailed who has since been disabled,
  or unseated from that board.
- A notice says where the project stands, and who its teacher is, as it's sent. An organizer's also
  has the project's title, id and student, and its teacher's address.
- A teacher's notice that's still waiting at a handover, even an earlier handover's, goes to the new
  teacher and not the old one. The handover's own notice comes as well.
- Each reviewer's or organizer's notices go to the relay one at a time, so the last one has the
  latest news. So do the teacher's notices about the projects that one person registered, whoever
  has them now.
- In a notice, a title or a student's name stays on one line, and every line of a comment is quoted.
  Control characters and marks of direction become spaces.
- A notice may arrive twice. Its three days count from its first try that fails.
- A notice that the relay refuses holds up nobody else's. But all of them wait while the relay is
  down, or refuses the server's login or its sender.

### People
- Only the organizer whose address the server is running with disables or enables another
  organizer, and nobody disables her. The rest get 403. With a teacher's or a reviewer's address, or
  none, nobody can. A restart enables nobody, even the organizer whom it names.
- An address that can't be mailed, such as one with `%` or `!`, can't be invited or be the
  organizer's.

### Limits
- A protocol has at most 25 MiB, a title or a student's name 200 characters, and a comment 4,000.
- A teacher has at most 1,000 projects and 10 GiB of files, counting withdrawn projects and earlier
  files. The server library also stops her at 100,000 files, with 507. A teacher who reaches one of
  these goes on with a new account.
- A project that's handed over counts toward its new teacher's 1,000, and no longer the old one's.
  Its files go on counting toward the 10 GiB of whoever last uploaded each.
- Each person can make 3,000 changes to projects in a day, which begins with their first. Past that
  they get 409. Each entry that they add to a history is one change, so a handover is one of the
  organizer's for each project that it moves.
