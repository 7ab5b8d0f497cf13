# Notes

## Open questions
There are none.

## Rules that must always hold
1. No task starts before its prerequisites finish, or before its permit comes.
2. No day uses more crews than exist.
3. Work already started never moves. Its start and its days before the saved `today` never change. The rest changes only by a report on it or by a day that its calendar loses, never by a search.
4. Every link in an explanation names a real prerequisite, calendar gap or crew shortage in that schedule.
5. A trial changes nothing for anyone else until it's adopted, and no search takes the memory that everyone's other calls need.
6. A plan that was confirmed as saved is never lost. With the same memory, a restarted server can list, download, advance and delete it.
7. A saved plan is never overwritten by someone who hadn't seen it, and its `today` never goes back.
8. Each improvement that's streamed is better than the one before it.
9. A trial has `direct` figures whenever the saved order fits its plan with both progress and changes. They depend only on the saved schedule and the trial's `today`, `progress` and changes, never on `effort`. With no changes and no reports, they're all 0.
10. `advance` saves exactly the schedule that a trial shows with the same `today` and `progress`, no changes, `rounds` 0 and the default `seed`, also when the order has to change.
11. No schedule, explanation or download of a plan names a task that was dropped from it, and its download can be uploaded again.
12. An upload or a trial is refused as `no_room` only if no order of work could fit, or it has spent its `effort` or been stopped. A refusal that only gave up says so.
13. A client that's still listening to a running server gets one last event for each call, which is `full` if the call lacks memory. The server closes the connection instead only if the client broke the protocol, or there was no memory to read its line.

## Other rules that a user would notice
README.md and its reference, PROTOCOL.md, have the main ones.

### Schedules
- A task works on each day that the calendar has all the crews it needs, and pauses on the others. It never pauses for another task. One that needs no crews, such as curing concrete, runs through weekends.
- Extra crews work the same weekdays and closures as the rest of their kind. Lending out more crews than exist leaves none.
- The date of a milestone or a program is the first morning on which all its work is done, so work that ends on a Friday gives a Saturday.
- A milestone can't need crews. It's passed only when an upload or an advance marks it `started`, and then no longer counts toward the cost. Until then it's dated no earlier than today, even if its work is done.
- The server never reads the date from a clock.
- When prerequisites end on the same day, an explanation follows one of them, and it prefers a prerequisite to a permit of the same date. A shortage is given for the last day on which it kept the task from starting, and the chain goes on with the holder that finishes first.

### Started work
- Work can only have started if its prerequisites had started and were done by then. A later extra crew doesn't speed it up until it's next reported on.
- A change can't drop a started task or give it a new permit or duration. That goes for one that's done, a milestone that's been passed, and one that the trial's own `today` and `progress` start. Report a task as `waiting` to drop it, or as `finished` to cut it short.
- A day that's lost to a closure isn't given back if the closure is lifted. If the calendar has too few days to make it up, that's `no_room`. A closure on a task's first day is refused as `started`, even if that's today.
- An upload may correct the crews of started work, but that can't change its days. A day is lost only if the new calendar lacks both the crews that were saved and the corrected ones.
- A start or a `today` that was entered by mistake can only be undone by deleting the plan, which can then be uploaded with any date.

### Reports
- A waiting task can be reported to have started before the saved `today`. If it comes after a milestone that hasn't been passed, that needs a report too.
- `left`, or a later `finished`, reopens a task that was done, unless something that comes after it has started.
- A `finished` before the saved `today` has to be the last day that a started task worked before then. Any other is `started`, except that a later day without its crews is `bad_plan`.
- `"waiting": false` is the same as leaving it out. An empty `progress` counts as given, so its `done` has `shift` and `held`.

### Trials and searches
- In a trial with `today` or `progress`, the direct schedule keeps the order of the saved plan, and not that of the schedule which the update alone would give.
- A milestone that a trial has made out of a task has neither `shift` nor `direct`.
- A dropped task's permit goes with it, and holds nothing else back.
- A drop is refused as `bad_plan` if passing on its prerequisites would give a task more than 1,000, or the plan more than 100,000, even if a later change would drop some of them.
- The rounds and seconds that a search spends on finding its first schedule come out of those that it has for improving it. A trial with both `progress` and changes may look twice, first for the update alone. Each look has all the `rounds`, and they share the `seconds`.
- A search that's stopped or out of time still makes its first tries for a schedule, and finishes the round that it's in. A stopped upload saves its best so far.
- A new search replaces the trial that had its id. If it's refused, at whatever stage, it leaves no trial behind.

### Saves
- Revisions are numbered across all plans, so one plan's may skip numbers.
- An upload that replaces a plan begins from the saved order of work, by the tasks' names. So the same plan is always accepted again, and never costs more.
- A replacement with an earlier `today` is refused for that, whatever else is wrong with its plan, but a wrong revision is still `conflict`.
- A folder that was filled with more memory, or by an older build, may be over the plans' share of the limit and still start. Its plans can then be advanced, replaced and deleted as memory allows, but a save that makes one larger is `full`.
- A write that runs out of memory after it has reached the disk is `unsure`, since `full` says that nothing changed.

### Connections
- A call with a field that the server doesn't know is refused.
- Using the id of a search that's still running closes the connection, and so does a line that isn't a JSON object with an id, one that takes over a minute to arrive, or an hour of silence.
- If a client stops sending partway through a line, that part isn't a call and gets no event.
