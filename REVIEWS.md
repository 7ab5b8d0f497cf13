# Reviews

## 2027-01-09, at dc2b5db

### Bug: a large plan is refused as `no_room` with ten months to spare
**Input.** Upload this plan of 4,000 tasks, with the default `effort`. It's within every limit.

```python
import json
tasks = []
for program, survey, check in ("roads", 10, 1), ("schools", 1, 9):
    for i in range(1000):
        first = f"{program}-survey-{i}"
        tasks += [
            {"name": first, "program": program, "days": survey, "crews": {"surveyors": 1}},
            {"name": f"{program}-check-{i}", "program": program, "days": check,
             "crews": {"inspectors": 1}, "after": [first]},
        ]
print(json.dumps({"id": 1, "call": "upload", "name": "a", "plan": {
    "today": "2027-03-01",
    "crews": [{"name": "surveyors", "count": 10},
              {"name": "inspectors", "count": 0, "extra": [{"count": 10, "through": "2032-03-22"}]}],
    "programs": [{"name": "roads", "priority": 2}, {"name": "schools", "priority": 1}],
    "tasks": tasks}}))
```

**Right answer.** A schedule. With the schools first, all work is done by 2031-05-20, ten months before the inspectors leave. The server finds that schedule itself if the two priorities are swapped, and priorities have no bearing on what fits. README.md allows such a refusal only "when there's almost no time to spare", and NOTES.md when "there's little to spare".

**What it did.** In about 0.2 s: `no_room`, "found no room for schools-check-986 within 30 years of 2027-03-01". Giving it 600 `seconds` and a billion `rounds` changes nothing. Seeds 0, 1, 5 and 6 of the first ten are refused. With `range(400)`, one crew of each kind and `through` 2049-02-01, it's refused with five years to spare. The same shape was always accepted at up to 600 tasks. Nothing is lost, but the office is told that a sound plan doesn't fit.

### For the owner to decide
These are as README.md or NOTES.md describes, but could hurt a user. Each was tried. Today is 2027-03-01 unless it says otherwise.
1. **A mistyped date can't be taken back.** On the example, `advance` to 2028-03-08 instead of 2027-03-08 is saved at once, with every task done. Uploading the earlier plan over it is refused, so the only way out is to delete the plan, and upload a copy if one was kept.
2. **An explanation doesn't name a closure that delays started work.** A 5-day task started on 1 March, and today is 2 March. A trial lends its crew out from 3 to 31 March, and the milestone after it slips 31 days. `explain` says only that the milestone waited for the task, which has started. It has no `calendar_gap`.
3. **A closure that's called off still costs its days.** Adopt that trial, and then try giving the crew back for the same dates. The milestone stays 31 days late, and the task idles through March beside a free crew, until it's reported on.
4. **A true report can be refused though a schedule exists.** One surveyor does `a` (2 days), then `b` (3, after `a`), then `c` (3), which also needs a crew that's hired through 12 March. On 2 March, `a` has 4 days `left`. Both `advance` and a searching trial give "found no room for c within 30 years", though `c` fits before `b`. The message doesn't say that only the saved order was tried.
5. **A Saturday finish can't be reported** for a Monday to Friday crew. It's `bad_plan`.
6. **Dropping a milestone that carries a permit frees all the work behind it.** If a milestone with a permit of 30 April stands for an approval, dropping it brings its program forward 60 days, without remark.
7. **Dropping a milestone can raise the cost while no date moves.** A program with a milestone today and a 10-day task costs 500, and 1,000 without the milestone. So costs don't compare across such a drop.
8. **A milestone between two large phases can't be dropped.** With 320 tasks on each side, it's `bad_plan` for having over 100,000 prerequisites, though the plan has 640.

### What was tried, and held
All of it ran on the built server.
- About 29,000 generated plans, each through up to ten updates, closures, drops and other changes, against a separate model written for this review. It compared schedules, `direct`, `shift`, `held`, costs, every task's explanation, refusals, adopted plans and their downloads, and uploaded those again. About 1,900 `kill -9` restarts lost nothing. The five differences were calls with two faults, where the server named the other one.
- Misspelled, repeated, null and out-of-range fields, deep nesting, CRLF, an HTTP request, a line of 32 MiB, the years 0000 and 9969, and the last day of the 30 years.
- Four shapes of 5,000 tasks, one of them at nearly every limit, with 16 trials at once. `explain` took at most 0.4 s meanwhile. Each was then advanced, downloaded and uploaded again.
- Eight clients racing to save one revision, a slow reader after a half close, a half-sent line during a search, and the 1,001st plan.
- A second server on the same folder, and a store that's cut short or has a flipped bit, all of which refuse to start. A folder reached through a link works.
- Random plans that have a schedule, with crews hired for set dates. With a week to spare at each end, 4 of 168 were refused, and with a month, none.
