# Notes

## Open questions
- **Does a trial have `direct` if its update alone needs another order, but its changes make the saved order fit again?** The ticket says that "such a trial has no `direct`", but its cases have no changes. It does have it, since `direct` is the changed plan in the saved order of work, and that schedule exists.

## Rules that must always hold
1. No task starts before its prerequisites finish, or before its permit comes.
2. No day uses more crews than exist.
3. Work already started never moves: its start, and its days before the saved `today`, never change.
4. Every link in an explanation names a real prerequisite, calendar gap or crew shortage in that schedule.
5. A trial changes nothing for anyone else until it's adopted.
6. A plan that was confirmed as saved is never lost, and never overwritten by someone who hadn't seen it.
7. Each improvement that's streamed is better than the one before it.
8. A trial's `direct` figures depend only on the saved schedule, its `today` and `progress`, and the changes, never on `effort`. With no changes and no reports, they're all 0.
9. A saved plan's `today` never goes back.
10. A client that's still listening to a running server gets one last event for each call, unless it broke the protocol, or the server had no memory to read its line and so closed the connection.
11. What's left of started work changes only by a report on it or by a day that its calendar loses, never by a search.
12. `advance` saves exactly the schedule that a trial shows with the same `today` and `progress`, no changes, `rounds` 0 and the default `seed`, also when the order has to change.
13. No schedule, explanation or download of a plan names a task that was dropped from it.
14. Once a drop is adopted, the plan's download can be uploaded again.
15. An upload or a trial is refused as `no_room` only if no order of work could fit, or it has spent its `effort` or been stopped. A refusal that only gave up says so.
16. With the same memory, a restarted server can list, download, advance and delete every plan that it confirmed.
17. Trials and other searches never take the memory that everyone's other calls need. A call that's been read, but lacks memory, gets `full`.

## Other rules that a user would notice
- A task works on each day that the calendar has all the crews it needs, and pauses on the others. It never pauses for another task. One that needs no crews, such as curing concrete, runs through weekends.
- Extra crews work the same weekdays and closures as the rest of their kind. Lending out more crews than exist leaves none.
- The date of a milestone or a program is the first morning on which all its work is done, so work that ends on a Friday gives a Saturday.
- A milestone can't need crews. It's passed only when an upload or an advance marks it `started`, and then no longer counts toward the cost. Until then it's dated no earlier than today, even if its work is done.
- Work can only have started if its prerequisites had started and were done by then. A later extra crew doesn't speed it up until it's next reported on. A change that gives it a new permit or duration is refused.
- A start that was entered by mistake can only be undone by deleting the plan.
- The server never reads the date from a clock.
- A day that's lost to a closure is made up after the task's old last day, and isn't given back if the closure is lifted. If the calendar has too few days for that, it's `no_room`. A task can't lose its first day, even if that's today, so such a closure is refused as `started`.
- A waiting task can be reported to have started before the saved `today`. If it comes after a milestone that hasn't been passed, that needs a report too.
- `left`, or a later `finished`, reopens a task that was done, unless something that comes after it has started.
- A `finished` before the saved `today` has to be the last day that a started task worked before then. Any other is `started`, except that a later day without its crews is `bad_plan`.
- `"waiting": false` is the same as leaving it out. An empty `progress` counts as given, so its `done` has `shift` and `held`.
- A report that takes a task over 3,000 `days` is `bad_call`, as in an upload.
- In a trial with `today` or `progress`, the direct schedule keeps the order of the saved plan, and not that of the schedule which the update alone would give.
- A trial with both `progress` and changes may look for an order twice, first for the update alone. Each look has all the `rounds`, and they share the `seconds`.
- A started task's listed `work` may skip days on which its crews were on duty, since it says what really happened.
- An explanation follows one chain. When prerequisites end on the same day it follows one of them, and it prefers a prerequisite to a permit of the same date. A shortage is given for the last day on which it kept the task from starting, and the chain goes on with the holder that finishes first.
- The rounds and seconds that a search spends on finding its first schedule come out of those that it has for improving it.
- A replacement with an earlier `today` is refused for that, whatever else is wrong with its plan, but a wrong revision is still `conflict`. A plan that has been deleted can be uploaded again with any date.
- An upload may correct the crews of started work, but that can't change its days. A day is lost only if the new calendar lacks both the crews that were saved and the corrected ones.
- An upload that replaces a plan begins from the saved order of work, by the tasks' names. So the same plan is always accepted again, and never costs more.
- A search that's stopped or out of time still makes its first tries for a schedule, and finishes the round that it's in. A stopped upload saves its best so far.
- A milestone that a trial has made out of a task has neither `shift` nor `direct`.
- A task that has started can't be dropped even if it's done, or is a milestone that's been passed. To cut a task short, report it `finished`.
- A dropped task's permit goes with it, and holds nothing else back.
- A drop is refused as `bad_plan` if passing on its prerequisites would give a task more than 1,000, or the plan more than 100,000, even if a later change would drop some of them.
- A trial's own `today` and `progress` can start a task, which then can't be dropped. Report it as `waiting` to drop it.
- A new search replaces the trial that had its id, even if it's refused. Using the id of a search that's still running closes the connection, and so does a line that isn't a JSON object with an id, one that takes over a minute to arrive, or an hour of silence.
- If a client stops sending partway through a line, that part isn't a call and gets no event. The calls before it still run to their ends.
- A folder that was filled with more memory, or by an older build, may be over the plans' share of the limit and still start. Its plans can then be advanced, replaced and deleted as memory allows, but a save that makes one larger is `full`.
- A write that runs out of memory after it has reached the disk is `unsure`, since `full` says that nothing changed. A search that's refused partway leaves no trial behind.
- A call with a field that the server doesn't know is refused.
- Revisions are numbered across all plans, so one plan's may skip numbers.
