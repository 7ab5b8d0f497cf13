# Reviews

## 2027-01-09, at dc2b5db

### Bug: a large plan is refused as `no_room` with ten months to spare
**Input.** Upload this plan of 4,000 tasks, with the default `effort`. It's within every limit.

```python
import json
tasks = []
for program, survey, check in ("roads", 10, 1), ("schools", 1, 9):
    for i in range(1000):
        first = f"{program}-survey-{i}"
        tasks += [
            {"name": first, "program": program, "days": survey, "crews": {"surveyors": 1}},
            {"name": f"{program}-check-{i}", "program": program, "days": check,
             "crews": {"inspectors": 1}, "after": [first]},
        ]
print(json.dumps({"id": 1, "call": "upload", "name": "a", "plan": {
    "today": "2027-03-01",
    "crews": [{"name": "surveyors", "count": 10},
              {"name": "inspectors", "count": 0, "extra": [{"count": 10, "through": "2032-03-22"}]}],
    "programs": [{"name": "roads", "priority": 2}, {"name": "schools", "priority": 1}],
    "tasks": tasks}}))
```

**Right answer.** A schedule. With the schools first, all work is done by 2031-05-20, ten months before the inspectors leave. The server finds that schedule itself if the two priorities are swapped, and priorities have no bearing on what fits. README.md allows such a refusal only "when there's almost no time to spare", and NOTES.md when "there's little to spare".

**What it did.** In about 0.2 s: `no_room`, "found no room for schools-check-986 within 30 years of 2027-03-01". Giving it 600 `seconds` and a billion `rounds` changes nothing. Seeds 0, 1, 5 and 6 of the first ten are refused. With `range(400)`, one crew of each kind and `through` 2049-02-01, it's refused with five years to spare. The same shape was always accepted at up to 600 tasks. Nothing is lost, but the office is told that a sound plan doesn't fit.

### For the owner to decide
These are as README.md or NOTES.md describes, but could hurt a user. Each was tried. Today is 2027-03-01 unless it says otherwise.
1. **A mistyped date can't be taken back.** On the example, `advance` to 2028-03-08 instead of 2027-03-08 is saved at once, with every task done. Uploading the earlier plan over it is refused, so the only way out is to delete the plan, and upload a copy if one was kept.
2. **An explanation doesn't name a closure that delays started work.** A 5-day task started on 1 March, and today is 2 March. A trial lends its crew out from 3 to 31 March, and the milestone after it slips 31 days. `explain` says only that the milestone waited for the task, which has started. It has no `calendar_gap`.
3. **A closure that's called off still costs its days.** Adopt that trial, and then try giving the crew back for the same dates. The milestone stays 31 days late, and the task idles through March beside a free crew, until it's reported on.
4. **A true report can be refused though a schedule exists.** One surveyor does `a` (2 days), then `b` (3, after `a`), then `c` (3), which also needs a crew that's hired through 12 March. On 2 March, `a` has 4 days `left`. Both `advance` and a searching trial give "found no room for c within 30 years", though `c` fits before `b`. The message doesn't say that only the saved order was tried.
5. **A Saturday finish can't be reported** for a Monday to Friday crew. It's `bad_plan`.
6. **Dropping a milestone that carries a permit frees all the work behind it.** If a milestone with a permit of 30 April stands for an approval, dropping it brings its program forward 60 days, without remark.
7. **Dropping a milestone can raise the cost while no date moves.** A program with a milestone today and a 10-day task costs 500, and 1,000 without the milestone. So costs don't compare across such a drop.
8. **A milestone between two large phases can't be dropped.** With 320 tasks on each side, it's `bad_plan` for having over 100,000 prerequisites, though the plan has 640.

### What was tried, and held
All of it ran on the built server.
- About 29,000 generated plans, each through up to ten updates, closures, drops and other changes, against a separate model written for this review. It compared schedules, `direct`, `shift`, `held`, costs, every task's explanation, refusals, adopted plans and their downloads, and uploaded those again. About 1,900 `kill -9` restarts lost nothing. The five differences were calls with two faults, where the server named the other one.
- Misspelled, repeated, null and out-of-range fields, deep nesting, CRLF, an HTTP request, a line of 32 MiB, the years 0000 and 9969, and the last day of the 30 years.
- Four shapes of 5,000 tasks, one of them at nearly every limit, with 16 trials at once. `explain` took at most 0.4 s meanwhile. Each was then advanced, downloaded and uploaded again.
- Eight clients racing to save one revision, a slow reader after a half close, a half-sent line during a search, and the 1,001st plan.
- A second server on the same folder, and a store that's cut short or has a flipped bit, all of which refuse to start. A folder reached through a link works.
- Random plans that have a schedule, with crews hired for set dates. With a week to spare at each end, 4 of 168 were refused, and with a month, none.

## 2027-01-09, second review, at 9788a38
Two bugs, and both need a server that's short of memory. To get that, start it on an empty folder with `STET_MEMORY=512M`, which stands for a small machine or container. Both inputs use this script, saved as `client.py`.

```python
import json, socket

def connect():
    wire = socket.create_connection(("127.0.0.1", 7400), timeout=130).makefile("rw")
    def call(kind, **fields):
        print(json.dumps({"id": call.id, "call": kind, **fields}), file=wire, flush=True)
        call.id += 1
        return next(e for e in map(json.loads, wire) if e["event"] != "improved")
    call.id = 1
    return call

def plan(tasks, crews):
    return {"today": "2027-03-01", "programs": [{"name": "roads"}],
            "crews": [{"name": f"c{i}", "count": 50} for i in range(crews)],
            "tasks": [{"name": f"t{i}", "program": "roads", "days": 5,
                       "crews": {f"c{i % crews}": 1}} for i in range(tasks)]}
```

### Bug 1: after a restart, the server can't serve the plans that it saved
**Input.** Save 200 plans. None is refused, and `schedule`, `trial` and `advance` all still work. Stop the server with SIGTERM, start it again in the same way, and call `plans`.

```python
from client import *
call = connect()
for i in range(200):
    assert call("upload", name=f"p{i}", plan=plan(5000, 1), effort={"rounds": 0})["event"] == "done"
```

**Right answer.** The 200 plans, or else a `full` for the uploads that it couldn't keep. NOTES.md says that a confirmed plan is never lost (rule 6), and a server should be able to go on with the same data and the same memory.

**What it did.** It prints `listening`, and then answers no call. `plans` got nothing in 130 s. Nor does `delete` get an answer, so no client can make room, and another restart changes nothing. With 190 plans, every call's connection is reset instead. With 165, `plans` and `delete` work, but `trial` and `advance` are refused as `full`, though they worked before the restart. It hangs at 256M and 1G too, once it's been filled until an upload is `full`, and after `kill -9`. The plans are still on disk: all 200 came back when the limit was raised to 1G.

### Bug 2: other clients' ended trials make an `advance` lose its connection, with no event
**Input.** One plan of 100 tasks and 100 kinds of crew. Two clients each ask for 32 trials, one at a time, and stay connected. A third then enters the weekly update.

```python
from client import *
connect()("upload", name="a", plan=plan(100, 100))
planners = [connect(), connect()]
for call in planners:
    for _ in range(32):
        call("trial", name="a", changes=[], effort={"rounds": 0})
print(connect()("advance", name="a", revision=1, today="2027-03-08"))
```

**Right answer.** A `done`, or a refusal as `full`, which is what the last 29 of the trials get. Rule 10 promises one last event for each call. Its exception is for a line that there's no memory to read, and this line is under 100 bytes. `plans`, `schedule` and `explain` are all answered at that point.

**What it did.** It reset the connection, and sent nothing, in every run. Nothing was saved, but the client isn't told that. With a plan of 5,000 tasks at 256M, `explain` was reset in the same way, and trials were refused as `unsure`, though a trial saves nothing. It clears once the clients that hold the trials disconnect.

### For the owner to decide
These are as the documents describe, and the first review doesn't list them, but they could hurt a user. Each was tried.
1. **`stop` doesn't cancel an upload, but saves it.** Someone who began to replace the example with a file that lacks most of its tasks, and stopped it, had overwritten the plan. No call gets the old one back.
2. **News that comes a week late can't be entered.** `b` comes after `a`, and an `advance` has assumed that both went to plan. In fact `a` is still going. Reporting its days `left` is `bad_plan`, and adding that `b` is `waiting` is `started`. The only way out is to delete the plan.
3. **One of two busy surveyors can't have a day off.** If each is on a started task, taking one away for a day is refused as `started`. Taking both away is accepted.
4. **Finished work never leaves a plan.** A year after it ended, removing it is `started`. So a standing plan fills up toward its 5,000 tasks. Lowering a crew's `count`, or taking Friday out of its `weekdays`, is also `started`, over a day of the year before. The message doesn't point to `extra` or `closed`.
5. **An explanation doesn't name an extra crew's arrival.** `b` starts on 17 March because a second surveyor comes that day. Its chain goes on to the 60-day task that has the first surveyor, and ends at that task's start, though moving that task a week wouldn't move `b`.
6. **A trial of a Saturday crew does nothing, without remark.** Adding one of a Monday to Friday crew for 6 March gives `shift` 0 for a six-day task, which reads as if Saturday work wouldn't help.
7. **A stray blank line closes the connection.** That abandons a running upload, which then wasn't saved, and the connection's trials.

### What else was tried, and held
All of it ran on the built server.
- About 47,000 generated plans, each through 12 advances, adopted trials or edited replacements. The edits changed calendars, crews, dates, starts and the order of the lists, and added or removed tasks. Half of the plans had dates up to and past the end of the 30 years. A separate check of rules 1 to 3 found nothing, every task had an explanation, an empty trial's `direct` was always 0, and nothing panicked.
- Weekly updates with overruns, on a plan of 2,400 tasks, until all its work was done.
- Data folders that were written by the builds at 135a43c and bd652d4. Their schedules and downloads came back the same, and a deleted plan's revision wasn't used again.
- 150 stops by SIGTERM, SIGINT or SIGKILL while four clients made about 9,000 saves. No confirmed save was lost.
- Writes that fail at a limit on file size. They're refused as `full`, `delete` still works, and saves go on once there's room.
- 480 searches at once from 30 connections, with no memory limit. `explain` took at most 0.03 s meanwhile.
- An explanation of 22 MB, 1,000 drops that each change 100 long `after` lists (2 s), an unknown field at every depth of six kinds of call, and dates and numbers in other forms.
