# Notes

## Open questions
- **May started work run long or finish early?** The spec says that it never moves, and that's taken strictly: it keeps every one of its working days. An overrun has to be entered as a follow-on task, and a start that was entered by mistake can only be undone by deleting the plan.
- **Who may connect?** The spec doesn't say. There's no sign-in, so the server listens only on the machine that it runs on.
- **What makes one schedule better than another?** The spec doesn't say. Here, a program costs its priority times the average wait for its milestones and its end, and a lower total is better. There are no due dates.

## Rules that must always hold
1. No task starts before its prerequisites finish, or before its permit comes.
2. No day uses more crews than exist.
3. Work already started never moves.
4. Every link in an explanation names a real prerequisite, calendar gap or crew shortage in that schedule.
5. A trial changes nothing for anyone else until it's adopted.
6. A plan that was confirmed as saved is never lost, and never overwritten by someone who hadn't seen it.
7. Each improvement that's streamed is better than the one before it.
