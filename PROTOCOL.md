# The protocol

This is the reference for every call. [README.md](README.md) has a worked example to begin with, and [NOTES.md](NOTES.md) has the rules for rarer cases.

## Calls

A call is one line of JSON over TCP, with an `id` of your choice and the `call`'s name. Each event that answers it is a line with that `id` and an `event`. A call ends with one `done`, or one `refused` that has a `code` and a `message` ([src/refusal.stet](src/refusal.stet) lists the codes). Fields marked ? are optional.

| Call | Fields | What it does |
|-|-|-|
| `upload` | `name`, `plan`, `replaces`?, `effort`? | Searches for a schedule and saves the best. To replace a plan, give its revision in `replaces`. A `today` before the saved plan's is refused as `bad_call`. |
| `trial` | `name`, `today`?, `progress`?, `changes`, `effort`? | Searches with the changes, and saves nothing. With `today` or `progress`, it first advances as `advance` would. |
| `stop` | `search` | Ends the upload or trial with that id, which keeps its best so far. |
| `adopt` | `trial` | Saves a trial that has ended, with its date and progress, unless the plan has been saved since it began. |
| `schedule` | `name` or `trial` | Lists each task's `start` and its days of `work`. |
| `explain` | `name` or `trial`, `task` | Traces a milestone or any other task backward. |
| `advance` | `name`, `revision`, `today`, `progress`? | Moves the plan's date on. Without `progress`, work that was to start before then has started. |
| `plans` | | Lists the saved plans and their revisions. |
| `download` | `name` | Returns a plan in the form that `upload` takes. |
| `delete` | `name`, `revision` | Removes a plan. |

## Plans

A plan has `today`, `crews`, `programs` and `tasks`. A span is `{"from": date, "through": date}`, with both days included.
- A crew has a `name`, a `count`, `weekdays`? (Monday to Friday), `closed`? spans, and `extra`? entries, each with a `count` that may be negative, `from`? and `through`?. An end that's left out is open.
- A program has a `name` and a `priority`? from 1 to 1,000. A higher one counts for more. The `cost` adds up each program's priority times the average wait for its milestones and its end, in hundredths of a day.
- A task has a `name`, a `program`, its working `days`, the `crews`? that it needs by name, the tasks that it comes `after`?, and the date of its `permit`?. A task of 0 days is a milestone. One that's under way or done has the date that it `started`?, and may list its `work`? as spans. That says what really happened, so it may skip days on which its crews were on duty.

## Searches

`upload` and `trial` go on in the background, so wait for an upload's `done` before you use its plan. Each sends `improved` for its first schedule and for every better one, with the `cost` and the date of each program and milestone. A search ends after `effort`'s `rounds` (2,000) or `seconds` (30), and its `seed` (0) picks the random choices. It's a heuristic, so the result may not be the best possible. A trial belongs to its connection.

## Changes

A trial's changes have a `kind`: `crews` (`crew`, `count`, `from`?, `through`?), `permit` (`task`, `date`), `priority` (`program`, `priority`), `duration` (`task`, `days`) or `drop` (`task`). They apply in the order given. A `crews` change with no `from` begins on the plan's `today`, and is saved with that date if it's adopted. If its `through` is before today, it's refused as `bad_call`.

A `drop` takes a task or a milestone out of the trial's plan, and frees its crews. Whatever came `after` it comes after its prerequisites instead, so the other work stays in order. It's in none of the trial's events, `held` included, and explaining it or naming it in a later change is `missing`. A program that loses its last task stays in the plan, with no date. A task that has started can't be dropped, and is refused as `started`.

## Reading a trial

A trial's first schedule is its *direct* schedule: the changed plan in the saved order of work. Waiting tasks get their crews in the order of their saved starts, or as the plan lists them where those are equal, each from the earliest day that keeps every rule. The search then looks for a better order. Each program and milestone has two figures, both in days later than the saved plan:
- Read `direct` to learn what the changes do by themselves. It's the shift in the direct schedule, so it's the same in every event and for any `effort`, and 0 with no changes. In a trial with `progress`, it includes what the reports do.
- Read `shift` to learn what you'd get by adopting this schedule. It includes whatever the search has reshuffled, which may have nothing to do with the changes.

To explain or adopt the direct schedule itself, give `"effort": {"rounds": 0}`. If the saved order doesn't fit the plan with its progress and changes, there's no `direct`, and the trial begins with another order.

## Progress

`progress` is a list of reports. Each names a `task`, and has either `"waiting": true`, if it hasn't started, or some of these:
- `started` is its real first day. Without it, the saved start is meant. It's the only one that a milestone can have.
- `finished` is its real last day.
- `left` is its working days still to go from the new `today`, at least 1. It can't go with `finished`.

A reported task keeps its days before the saved `today`. From there, or from its start if it had been waiting, it works whenever the calendar has its crews, and its `days` becomes the new total. With `started` alone, the total stays. The unreported tasks are settled next, in the saved order of work:
- Started work keeps its days.
- A task that was to start before the new date starts on its saved days, if its prerequisites were done by then and its crews are free on all those days. Otherwise it's still waiting.
- A milestone is passed on the day that it's reached (the saved `today` at the earliest), if that's before the new date.

Waiting tasks then follow the saved order of work. If that doesn't fit, they get another, which an `advance` looks for as a search with `rounds` 0 and the default `seed` does. If it gives up, try the update in a trial with more `effort`, and adopt that. The `done` gives each program and milestone its `shift`, and `held` lists the unreported tasks and milestones that were to start before the new date and haven't.

A report is refused as `missing` if its task is unknown. It's `bad_call` if it's the task's second, says nothing, has fields that don't go together, or has a start or finish that isn't before the new `today`. It's `started` if it would undo or move a start, or change a started task's days before the saved `today`, and `bad_plan` if its start or finish isn't a working day. Other impossible facts are refused as an upload of them would be, so a report that takes a task over 3,000 `days` is `bad_call`.

A trial advances before it applies its changes, so they can't rescue an update that's refused by itself. If an update needs an extra crew, save that crew first, and then enter the update.

## Closures

If a change or a replacement's calendar leaves a started task without its crews on one of its days from `today` on, it loses that day and makes it up at its end. The replacement may list the old days or the new. Nothing pauses for another task, so started tasks that fit alone but not together are refused as `started`. So is any other change to started work's days by an upload or a change, and a closure can't take a started task's first day.

When a call also moves the date, a closure counts from the new `today`. So if started work lost a day between the two dates, save that closure first, and then enter the update.

## Explanations

Explanations have `links`, from the task backward. Each has a sentence in `text`, and a `kind` of `prerequisite`, `calendar_gap` or `crew_shortage`. The `origin` says where the chain ends: at a `permit`, at work that has `started`, or `today`. A started task has a `calendar_gap` for the days between its first and last that lack its crews, before or after `today`. A day that its `work` skips with the crews on duty gets no link.

## No room

When crews are only there for a while, few orders of work may fit. A search tries up to 5,000 whatever its `effort`, and fewer in a large plan (about 50 for 4,000 tasks). If it has no schedule by then, it tries one more in each round, until its `rounds` or `seconds` are spent or it's stopped. It's then refused as `no_room`, with a message that more effort may find a schedule. So a plan that has one can be refused however much time it has to spare, and more `rounds` and `seconds`, or another `seed`, may find it. A `no_room` without those words means that no order could fit.

## Closing a connection

If a client shuts down only its sending side, as `nc -N` does, each call that it has sent runs to its last event, and then the server closes the connection. Each call needs its newline. Once an event can't be delivered, the connection's searches are abandoned. So an upload whose client has gone may or may not be saved, and `plans` will show which. A shutdown of the server doesn't wait for searches.

## Limits

A plan may span 30 years, with 5,000 tasks, 200 programs, 100 kinds of crew, 100,000 prerequisites and 250,000 working days. [src/plan.stet](src/plan.stet) has the limits on single fields. A line may be 32 MiB, and the server holds 1,000 plans. A connection runs 16 searches at a time and remembers its last 32 trials.

## Memory

The server keeps its plans in memory. Its limit is the container's or the machine's, unless you set one, as in `STET_MEMORY=2G tmp/main --port 7400`. In a container, set it to about two thirds of the container's.

| Tasks of 5 days | Kinds of crew | A saved plan counts as | A trial of it counts as |
|-:|-:|-:|-:|
| 100 | 5 | 0.1 MB | 1 MB |
| 100 | 100 | 0.1 MB | 11 MB |
| 5,000 | 1 | 5 MB | 9 MB |
| 5,000 | 100 | 5 MB | 20 MB |

A plan counts as what it may take once all its work has started, so longer tasks count for more, as do long names and many prerequisites. At every limit at once, that's about 40 MB, and 60 MB for a trial. Uploads may fill 55% of the limit, less four trials of the largest plan, and an `advance` or an `adopt` that makes a plan larger may fill 60%. Past that they're refused as `full`. So 512M holds about 55 plans of 5,000 tasks, and after a restart with the same limit it can list, download, advance and delete them all.

A trial holds its memory until its id is used for another search, 32 later trials replace it, or its connection closes. A search counts twice while it runs. One that wouldn't leave room for everyone's other calls is refused as `full`, which for a trial is at 60% of the limit, less two trials of the largest plan. Any other call that lacks memory, as when many large ones come at once, gets `full` too, and has changed nothing.

If the saved plans alone take over 70% of the limit, the server doesn't start. It says how much to give it, and exits with 102 without changing them.
