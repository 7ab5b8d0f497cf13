# Projects sharing scarce crews

This is a scheduling server for a project office whose building programs compete for the same crews, such as surveyors and inspectors. You upload the tasks, their prerequisites and the crews' calendars, and it finds a schedule. You can then try changes without saving them, ask what holds a milestone back, and enter what really happened each week.

## Using it

Build the server and start it:

    stet build
    tmp/main --port 7400 --data data

It keeps its plans in the folder `data`. It has no sign-in, so it listens only on 127.0.0.1.

Each call is one line of JSON over TCP, with an `id` of your choice. The answers carry that `id`, and the last one is `done` or `refused`. Wait for it before you go on to the next step below.

### Upload a plan

[The example](examples/ministry.json) has a school, a clinic and a bridge. In another bash shell, connect and upload it:

    exec 3<>/dev/tcp/127.0.0.1/7400; cat <&3 &
    echo '{"id":1,"call":"upload","name":"capital","plan":'"$(tr -d '\n' < examples/ministry.json)"'}' >&3

The server sends `improved` for each better schedule that it finds, with the date of every program and milestone, and saves the best.

### Try a change

A *trial* schedules the plan with some changes, and saves nothing. Try a second inspector and a late permit side by side, and meanwhile ask what holds the clinic back:

    echo '{"id":2,"call":"trial","name":"capital","changes":[{"kind":"crews","crew":"inspectors","count":1}]}' >&3
    echo '{"id":3,"call":"trial","name":"capital","changes":[{"kind":"permit","task":"clinic-footings","date":"2027-04-05"}]}' >&3
    echo '{"id":4,"call":"explain","name":"capital","task":"clinic-ready"}' >&3

A trial gives each program two figures, in days later than the saved plan. `direct` is what the change does if work stays in its saved order, and `shift` is what you get once the server has reordered it. The second inspector brings the clinic forward by 1 day directly, and by 15 after reordering. The late permit puts it back by 9 either way.

The explanation traces the clinic's date backward. It begins:

> clinic-ready waited for clinic-check until 2027-04-14.
> clinic-check lost 3 days to the calendar for inspectors.
> clinic-check needed 1 of the 1 inspectors on 2027-04-05, but school-check had 1.

To keep the second inspector, adopt that trial:

    echo '{"id":5,"call":"adopt","trial":2}' >&3

### Enter a week's progress

You only report what didn't go to plan. A week later, the bridge's survey has finished two days late, and the clinic's has three days to go where it should have had one. Look at that in a trial first:

    echo '{"id":6,"call":"trial","name":"capital","today":"2027-03-08","progress":[{"task":"bridge-survey","finished":"2027-03-05"},{"task":"clinic-survey","left":3}],"changes":[],"effort":{"rounds":0}}' >&3

The school has a `shift` of 4 days, the clinic 0 and the bridge 1. `held` lists `bridge-piers`, which was to start on 4 March but had to wait for its survey. To save that schedule, call `advance` with the `revision` that the trial gave:

    echo '{"id":7,"call":"advance","name":"capital","revision":2,"today":"2027-03-08","progress":[{"task":"bridge-survey","finished":"2027-03-05"},{"task":"clinic-survey","left":3}]}' >&3

Work that has started keeps its days, unless it's reported on or its crews are taken away. If both surveyors are called away tomorrow, the clinic's survey makes that day up on 11 March. The school then slips by 1 more day, and the bridge by 4:

    echo '{"id":8,"call":"trial","name":"capital","changes":[{"kind":"crews","crew":"surveyors","count":-2,"from":"2027-03-09","through":"2027-03-09"}]}' >&3

[PROTOCOL.md](PROTOCOL.md) describes every call and field, the limits, and how much memory the server needs.

## What's proved, and what's only tested

The search isn't proved, and may not find the best schedule. Instead, every schedule is checked before it's sent or saved, and that check is proved to pass only those that keep these rules ([src/promises.stet](src/promises.stet)):
- Every task gets all its working days, and none starts before its prerequisites finish or its permit comes.
- No day uses more crews than the calendars give.
- A task that hasn't started is never booked before today, and pauses only when the calendar lacks its crews. Started work is on exactly the days that the plan lists.

Each improvement is also checked, as the server runs, to cost less than the one before.

These are proved of every call that isn't refused, taking Stet's store and standard library at their word:
- **Plans.** An upload saves the plan that it was given, apart from filling in or making up the days of started work. `schedule` lists every task on the days that were checked.
- **Started work.** No trial or save drops it, or changes its start or its days before the saved `today`. Without a report, it can only lose days that lack its crews, and makes them up after its old end.
- **Advancing.** The step that moves the date without `progress` starts just the work that was to start before then, on the days that it had.
- **Explanations.** Every link names a real prerequisite, calendar gap or crew shortage. The trace behind the links is one chain from the task that was asked about.
- **Trials.** A trial never touches the saved plans, and has every saved task except those that it drops. `adopt` saves one of its schedules, and only over the revision that it began from.
- **Saves.** A save or a delete goes ahead only at the revision that it was given, and changes no other plan. No revision is used twice, and no save sets a plan's `today` back.

The rest is only tested, much of it on generated plans against a slow, separate model. That includes:
- A sound plan is accepted, an unsound one gets the right refusal, and a search that gives up has spent its effort.
- A trial or an `advance` makes just the changes that were asked for. No proof would notice if a waiting task lost a prerequisite on the way.
- Reports and closures give tasks the right days, and `advance` saves the schedule that a trial of the same update shows before any search.
- Costs, the dates of programs and milestones, `shift`, `direct` and `held` are right.
- Every task has an explanation, whose links and sentences cover its whole trace.
- Each call gets one last event, from the right plan or trial, and trials don't affect each other.
- A download can be uploaded again, just one of two racing writes wins, and a confirmed write survives a crash, a power failure or a full disk.
- The largest plans can be served, searches leave memory for other calls, and a full server can serve its plans after a restart.
