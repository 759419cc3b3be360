# Notes

## Open questions
1. **Can a teacher clear a project by unticking its flags?** Today, yes. The spec goes by the
   current flags, so a project that has a protocol and no flags is cleared, even if a board had sent
   it back. That board's reviewers are emailed when they stop being needed.
2. **Which flag needs which board?** The spec doesn't say. People need the human-subjects board,
   animals need the animal-care board, and chemicals and microbes need the scientific review
   committee. Some fairs send animal projects to the committee as well.
3. **Does an approval come back if its file does?** Today, no. After files A, B and A again, the
   boards have to approve A again, because the spec says that a revision *revokes* approvals.
4. **Does a second flag for the same board need a new approval?** Today, no. An approval is of a
   file, so it still counts if microbes are ticked after the committee approved chemicals.

## Rules that must always hold
1. A project is cleared only when every board that its current flags require has approved its
   current file.
2. An approval is for the file that the reviewer read, and stops counting as soon as a different
   file becomes current.
3. Adding a hazard flag never removes a board from those required.
4. Removing a flag never revokes an approval from a board that is still required.
5. Only a board's own reviewers decide for it, and only a project's teacher changes its flags or
   its file.
6. Nobody sees a project but its teacher, the organizer and the reviewers of the boards it needs.
7. When the approvals that a project needs change, its teacher and the reviewers concerned are told.
