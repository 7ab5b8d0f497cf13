import ./report
import ./samples { drafted, march, two_surveys }

// The start of the clinic's survey, and of the school's.
fn starts_after(changes: Str, plan: Plan = two_surveys()) -> (Date, Date) {
  dates = report.task_dates(drafted(apply(plan, json.decode_strict<List<Change>>(changes))))
  (dates[0].start, dates[2].start)
}

expect starts_after("[]") == (march(8), march(1))

test "an extra crew lets both programs go ahead, from the day that it arrives" {
  expect starts_after(`[{"kind": "crews", "crew": "surveyors", "count": 1}]`)
    == (march(1), march(1))
  expect starts_after(`[{"kind": "crews", "crew": "surveyors", "count": 1, "from": "2027-03-03"}]`)
    == (march(3), march(1))
}

test "a late permit lets the other program go first" {
  expect starts_after(`[{"kind": "permit", "task": "school-survey", "date": "2027-03-10"}]`)
    == (march(1), march(10))
}

test "a new priority changes who gets the crew" {
  expect starts_after(`[{"kind": "priority", "program": "clinic", "priority": 3}]`)
    == (march(1), march(8))
}

test "a longer task holds the crew for longer" {
  expect starts_after(`[{"kind": "duration", "task": "school-survey", "days": 7}]`)
    == (march(10), march(1))
}

test "a change has to name something in the plan" {
  change = each(
    `[{"kind": "crews", "crew": "x", "count": 1}]`,
    `[{"kind": "permit", "task": "x", "date": "2027-03-10"}]`,
    `[{"kind": "priority", "program": "x", "priority": 3}]`,
  )
  expect starts_after(change) fails Refusal { code: :missing, .. }
}

test "a change that would move started work is refused" {
  var under_way = two_surveys()
  under_way.tasks[0].started = march(1)
  change = each(
    `[{"kind": "crews", "crew": "surveyors", "count": -1, "through": "2027-03-02"}]`,
    `[{"kind": "permit", "task": "clinic-survey", "date": "2027-03-10"}]`,
    `[{"kind": "duration", "task": "clinic-survey", "days": 6}]`,
  )
  expect starts_after(change, drafted(under_way).plan) fails Refusal { code: :started, .. }
}

test "a crew's calendar can't grow without limit" {
  more = Change.crews(MoreCrews { crew: "surveyors", extra: Flat(Extra { count: 1 }) })
  expect apply(two_surveys(), List.filled(501, more)) fails Refusal { code: :bad_plan, .. }
}
