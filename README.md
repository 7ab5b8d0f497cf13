# Projects sharing scarce crews

A scheduling server for a project office whose programs compete for the same crews. Upload tasks, prerequisites and crew calendars, and it builds a schedule and streams improvements to it. Try an extra crew, a late permit or a new priority, several at once, and adopt the one you like. Ask what holds a milestone back, and it traces the date through prerequisites, calendar gaps and busy crews.

## Running it

    stet build
    tmp/main --port 7400 --data data

It listens on 127.0.0.1 only, since it has no sign-in, and keeps its plans in the folder `data`. In another bash shell, connect and upload [the example](examples/ministry.json):

    exec 3<>/dev/tcp/127.0.0.1/7400; cat <&3 &
    echo '{"id":1,"call":"upload","name":"capital","plan":'"$(tr -d '\n' < examples/ministry.json)"'}' >&3

When that's `done`, try two changes at once, and ask about the clinic:

    echo '{"id":2,"call":"trial","name":"capital","changes":[{"kind":"crews","crew":"inspectors","count":1}]}' >&3
    echo '{"id":3,"call":"trial","name":"capital","changes":[{"kind":"permit","task":"clinic-footings","date":"2027-04-05"}]}' >&3
    echo '{"id":4,"call":"explain","name":"capital","task":"clinic-ready"}' >&3

The second inspector brings the clinic forward by a day in the saved order of work (`direct`), and by 15 once the search has reordered it (`shift`). The late permit puts it back by 9 either way. The explanation begins:

> clinic-ready waited for clinic-check until 2027-04-14.
> clinic-check lost 3 days to the calendar for inspectors.
> clinic-check needed 1 of the 1 inspectors on 2027-04-05, but school-check had 1.

To keep the second inspector:

    echo '{"id":5,"call":"adopt","trial":2}' >&3

## The protocol

A call is one line of JSON over TCP, with an `id` of your choice and the `call`'s name. Each event that answers it is a line with that `id` and an `event`. A call ends with one `done`, or one `refused` that has a `code` and a `message` ([src/refusal.stet](src/refusal.stet) lists the codes). Fields marked ? are optional.

| Call | Fields | What it does |
|-|-|-|
| `upload` | `name`, `plan`, `replaces`?, `effort`? | Searches for a schedule and saves the best. To replace a plan, give its revision in `replaces`. A `today` before the saved plan's is refused as `bad_call`. |
| `trial` | `name`, `changes`, `effort`? | Searches with the changes, and saves nothing. |
| `stop` | `search` | Ends the upload or trial with that id, which keeps its best so far. |
| `adopt` | `trial` | Saves a trial that has ended, unless the plan has been saved since it began. |
| `schedule` | `name` or `trial` | Lists each task's `start` and its days of `work`. |
| `explain` | `name` or `trial`, `task` | Traces a milestone or any other task backward. |
| `advance` | `name`, `revision`, `today` | Moves the plan's date on. Work that was to start before then has started. |
| `plans` | | Lists the saved plans and their revisions. |
| `download` | `name` | Returns a plan in the form that `upload` takes. |
| `delete` | `name`, `revision` | Removes a plan. |

**Searches.** `upload` and `trial` go on in the background, so wait for an upload's `done` before you use its plan. Each sends `improved` for its first schedule and for every better one, with the `cost` and the date of each program and milestone. A search ends after `effort`'s `rounds` (2,000) or `seconds` (30), and its `seed` (0) picks the random choices. It's a heuristic, so the result may not be the best possible. A trial belongs to its connection.

**Closing.** If a client shuts down only its sending side, as `nc -N` does, each call that it has sent runs to its last event, and then the server closes the connection. Each call needs its newline. Once an event can't be delivered, the connection's searches are abandoned. So an upload whose client has gone may or may not be saved, and `plans` will show which. A shutdown of the server doesn't wait for searches.

**Reading a trial.** A trial's first schedule is its *direct* schedule: the changed plan in the saved order of work. Waiting tasks get their crews in the order of their saved starts, or as the plan lists them where those are equal, each from the earliest day that keeps every rule. The search then looks for a better order. Each program and milestone has two figures, both in days later than the saved plan:
- Read `direct` to learn what the changes do by themselves. It's the shift in the direct schedule, so it's the same in every event and for any `effort`, and 0 with no changes.
- Read `shift` to learn what you'd get by adopting this schedule. It includes whatever the search has reshuffled, which may have nothing to do with the changes.

To explain or adopt the direct schedule itself, give `"effort": {"rounds": 0}`. If the saved order doesn't fit the changed plan, there's no `direct`, and the trial begins with another order.

**Plans.** A plan has `today`, `crews`, `programs` and `tasks`. A span is `{"from": date, "through": date}`, with both days included.
- A crew has a `name`, a `count`, `weekdays`? (Monday to Friday), `closed`? spans, and `extra`? entries, each with a `count` that may be negative, `from`? and `through`?. An end that's left out is open.
- A program has a `name` and a `priority`? from 1 to 1,000. A higher one counts for more. The `cost` adds up each program's priority times the average wait for its milestones and its end, in hundredths of a day.
- A task has a `name`, a `program`, its working `days`, the `crews`? that it needs by name, the tasks that it comes `after`?, and the date of its `permit`?. A task of 0 days is a milestone. One that's under way or done has the date that it `started`?, and may list its `work`? as spans.

**Changes** have a `kind`: `crews` (`crew`, `count`, `from`?, `through`?), `permit` (`task`, `date`), `priority` (`program`, `priority`) or `duration` (`task`, `days`). A `crews` change with no `from` begins on the plan's `today`, and is saved with that date if it's adopted. If its `through` is before today, it's refused as `bad_call`.

**Explanations** have `links`, from the task backward. Each has a sentence in `text`, and a `kind` of `prerequisite`, `calendar_gap` or `crew_shortage`. The `origin` says where the chain ends: at a `permit`, at work that has `started`, or `today`.

**Limits.** A plan may span 30 years, with 5,000 tasks, 200 programs, 100 kinds of crew, 100,000 prerequisites and 250,000 working days. [src/plan.stet](src/plan.stet) has the limits on single fields. A line may be 32 MiB, and the server holds 1,000 plans. A connection runs 16 searches at a time and remembers its last 32 trials.

## What's proved, and what isn't

The search itself isn't proved. Every schedule is checked at run time before it's sent or saved, and the check is proved to pass only those that keep these rules. [src/promises.stet](src/promises.stet) states them in the plan's own names and dates.
- Every task gets all its working days, and none starts before its prerequisites finish or its permit comes.
- No day uses more crews than the weekdays, closures and extras give.
- A task starts on its first working day and is done the morning after its last. Unless it has started, it pauses only on days when the calendar lacks its crews.
- Started work is on exactly the days that the plan lists, and nothing else is booked before today.

Also checked at run time: each improvement costs less than the one before. It's proved that a search announces no others.

Proved, for calls that aren't refused:
- **The plan.** The check uses just the plan's tasks, prerequisites, permits, needs and calendars. An upload saves the plan that it was given, with the days of its started work filled in.
- **Dates.** `schedule` lists every task, with the start and the working days that were checked.
- **Started work.** No trial moves it, and no save over a plan moves or drops it. A saved plan always lists its days. `advance` marks just the work that was to start before the new date as started, on the days that it had.
- **Explanations.** Every link names a real prerequisite, calendar gap or crew shortage, by name and date. A prerequisite's date is the day after its last, a shortage names exactly the tasks that held the crews, and the origin's date is the plan's. The trace behind the links is one chain from the task that was asked about, and accounts for every idle day since the last thing that each task waited for.
- **Trials.** A trial's search never touches the saved plans. `adopt` saves the trial's own schedule, and only over the revision that it began from. Applying a trial's changes leaves the number of crews on each day before today alone, unless one of them gives an earlier `from`.
- **Saves.** A save or a delete goes ahead only if the plan is at the revision that it was given, and changes no other plan. No revision is used twice, and no save sets a plan's `today` back.

The proofs take the store and the standard library at their word. The store's rules, on started work, dates and revisions, are also checked at every write.

Only tested:
- That a sound plan is accepted and an unsound one gets the right refusal, that the search's schedules pass the check, and that every task has an explanation. On small problems the search is compared with trying every order.
- That a plan whose crews leave is accepted if it has a schedule. This can fail when there's almost no time to spare.
- That a downloaded plan can be uploaded again, and then costs no more.
- That a search ends soon after its time is up.
- What else each of a trial's changes does to the plan, that the trial schedules that plan, and that `advance` leaves the dates of waiting tasks alone.
- That started work which an upload doesn't list is filled in from the calendar.
- The formula for the cost, and the dates and shifts of programs and milestones.
- That a trial begins with its direct schedule, and that `direct` comes from that whatever the effort.
- That an explanation's links cover its whole trace in order, and their sentences.
- The protocol and its JSON, that each call answers from the right plan or trial, and that trials don't affect each other.
- That each call gets one last event after its client stops sending, and that its searches are abandoned if it has gone or the server shuts down.
- That a saved plan comes back with the same schedule, that just one of two racing writes wins, and that a confirmed write survives a crash, a power failure or a full disk.
- The largest plan, with 16 trials at once, on the built server.

Schedules, summaries, explanations and refusals are tested on generated plans, which have up to 40 tasks and 5 kinds of crew, and begin in any century. Separate code works out what to expect from the names and dates ([src/model.tests](src/model.tests), [src/audit.tests](src/audit.tests)).
