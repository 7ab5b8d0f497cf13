# Notes

## Open questions
- **Should a connection that's closed for lack of memory finish its searches first?** If the server has no memory to read a line, it sends a `full` with no id and closes the connection, so calls that were still searching get no last event, despite rule 10. Finishing them would hold on to the memory that's short.

## Rules that must always hold
1. No task starts before its prerequisites finish, or before its permit comes.
2. No day uses more crews than exist.
3. Work already started never moves.
4. Every link in an explanation names a real prerequisite, calendar gap or crew shortage in that schedule.
5. A trial changes nothing for anyone else until it's adopted.
6. A plan that was confirmed as saved is never lost, and never overwritten by someone who hadn't seen it.
7. Each improvement that's streamed is better than the one before it.
8. A trial's `direct` figures depend only on the saved schedule and the changes, never on `effort`. With no changes, they're all 0.
9. A saved plan's `today` never goes back.
10. A client that's still listening to a running server gets one last event for each call, unless it broke the protocol.

## Other rules that a user would notice
- A task works on each day that the calendar has all the crews it needs, and pauses on the others. It never pauses for another task. One that needs no crews, such as curing concrete, runs through weekends.
- Extra crews work the same weekdays and closures as the rest of their kind. Lending out more crews than exist leaves none.
- The date of a milestone or a program is the first morning on which all its work is done, so work that ends on a Friday gives a Saturday.
- A milestone can't need crews. It's passed only when an upload or `advance` marks it `started`, and then no longer counts toward the cost. Until then it's dated no earlier than today, even if its work is done.
- Work can only have started if its prerequisites had started and were done by then. Its days are fixed when it's first scheduled, so a later extra crew doesn't speed it up. A change that takes away its crews, or gives it a new permit or duration, is refused.
- Started work keeps every one of its working days, so an overrun has to be entered as a follow-on task. A start that was entered by mistake can only be undone by deleting the plan.
- The server never reads the date from a clock. `advance` assumes that work went as scheduled. If it didn't, upload the plan again with the new `today` and what really started.
- A started task's listed `work` may skip days on which its crews were on duty, since it says what really happened.
- An explanation follows one chain. When prerequisites end on the same day it follows one of them, and it prefers a prerequisite to a permit of the same date. A shortage is given for the last day on which it kept the task from starting, and the chain goes on with the holder that finishes first.
- `no_room` means that a task can't fit its calendars at all, or that none of up to 5,000 orders of work fitted (fewer in a large plan). So if crews exist only for a limited time and there's little to spare, a schedule may still exist, and another `seed` may find it.
- A replacement with an earlier `today` is refused for that, whatever else is wrong with its plan, but a wrong revision is still `conflict`. A plan that has been deleted can be uploaded again with any date.
- An upload may correct the crews of started work, but not its days.
- An upload that replaces a plan begins from the saved order of work, by the tasks' names. So the same plan is always accepted again, and never costs more.
- A search that's stopped or out of time still finds its first schedule, and finishes the round that it's in. A stopped upload saves its best so far.
- A milestone that a trial has made out of a task has neither `shift` nor `direct`.
- A new search replaces the trial that had its id, even if it's refused. Using the id of a search that's still running closes the connection, and so does a line that isn't a JSON object with an id, one that takes over a minute to arrive, or an hour of silence.
- If a client stops sending partway through a line, that part isn't a call and gets no event. The calls before it still run to their ends.
- A call with a field that the server doesn't know is refused.
- Revisions are numbered across all plans, so one plan's may skip numbers.
