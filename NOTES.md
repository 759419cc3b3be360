# Notes

## Open questions
1. **Can a teacher clear a project by unticking its flags?** Today, yes. The spec goes by the
   current flags, so a project that has a protocol and no flags is cleared, even if a board had sent
   it back. That board's reviewers are emailed when they stop being needed.
2. **Which flag needs which board?** The spec doesn't say. People need the human-subjects board,
   animals need the animal-care board, and chemicals and microbes need the scientific review
   committee. Some fairs send animal projects to the committee as well.
3. **Does an approval come back if its file does?** Today, no. After files A, B and A again, the
   boards have to approve A again, because the spec says that a revision *revokes* approvals.
4. **Does a second flag for the same board need a new approval?** Today, no. An approval is of a
   file, so it still counts if microbes are ticked after the committee approved chemicals.
5. **Is 3,000 changes a day the right limit for one person?** The spec has none. It fits a teacher
   with the full 1,000 projects, but still lets one account send each reviewer 3,000 mails a day. A
   lower one, or a digest, would spare their inboxes and the relay's quota.
6. **Should the organizer hear when a project is stuck?** Today, no. A notice that's given up is
   only logged, and no route sends it again. Nobody is told if a required board has no reviewer.
   And if a teacher leaves, nobody else can revise or withdraw their projects.

## Rules that must always hold
1. A project is cleared only when every board that its current flags require has approved its
   current file.
2. An approval is for the file that the reviewer read, and stops counting as soon as a different
   file becomes current.
3. Adding a hazard flag never removes a board from those required.
4. Removing a flag never revokes an approval from a board that is still required.
5. Only a board's own reviewers decide for it, and only a project's teacher changes its flags or
   its file.
6. Nobody sees a project but its teacher, the organizer and the reviewers of the boards it needs.
7. When the approvals that a project needs change, its teacher and the reviewers concerned are told.

## Other rules
- A project with no protocol isn't cleared, even if it has no flags.
- Uploading the very same file again isn't a revision. It revokes nothing and mails nobody.
- Only the current file is kept, and only each board's latest decision. A revoked decision is still
  shown, marked `is_revoked`, until the board decides again.
- A file counts as a PDF if it begins as one does. Anything else gets 415.
- One reviewer decides for the whole board, and nobody reviews their own project.
- Any of a board's reviewers can replace its approval with a send-back. A send-back stands until
  its author replaces it or the file is revised, and the board's other reviewers get 409.
- A project that one board has sent back stays in the other boards' queues.
- A board's decision is kept while the board isn't required, and counts again if the flag returns,
  unless the file has been revised meanwhile.
- A decision still counts after its reviewer is unseated or disabled.
- The needed approvals change when a board starts or stops being required, when a required board's
  verdict changes, and when it gets a new file. The teacher then gets one mail, and so does each
  reviewer on each such board, unless they've since been unseated or disabled.
- A teacher who sits on such a board gets both the teacher's mail and the reviewer's.
- A board's live event comes when a project joins its queue, leaves it, or changes while it's there.
  The stream ends when its reviewer is unseated, and in about 30 seconds if they log out or are
  disabled.
- A notice says where the project stands as it's sent. The notices about one teacher's projects go
  to the relay one at a time, so the last one has the latest news.
- In a notice, a title stays on one line and every line of a comment is quoted. Control characters
  and marks of direction become spaces.
- A notice may arrive twice. It's given up if it can't be sent for three days, or at once if the
  relay refuses its address or its text.
- An address that can't be mailed, such as one with `%` or `!`, can't be invited or be the
  organizer's.
- Withdrawing a project deletes it, with its file and its decisions.
- A project's title, student and teacher can't be changed.
- A project that someone may not see gets 404.
- A write that's repeated under its `idempotency-key` within a day gets its first reply, and isn't
  done again. A reviewer who may no longer see the project gets 404 instead.
- The limits are 25 MiB for a protocol, 200 characters for a title or a student's name, 4,000 for a
  comment, and 1,000 projects and 10 GiB of files for each teacher.
- Each person can make 3,000 changes to projects in a day, which begins with their first. Past that
  they get 409. Registering, changing flags, uploading, deciding and withdrawing all count, unless
  they're refused or change nothing.
