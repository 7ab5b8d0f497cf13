import ./pinning { under_way }
import ./plan { Span }
import ./samples { drafted, march, span }

fn moved_by(before: Plan, change: fn(edit Plan)) -> Name? {
  var changed = under_way()
  change(edit changed)
  task_changed_beyond_closures(before, drafted(changed))
}

test "a new version of a plan can change anything but its started work" {
  before = drafted(under_way()).plan
  expect moved_by(before, it => it.tasks.reverse()) is none
  expect moved_by(before, it => it.tasks[2].days = 9) is none
  expect moved_by(before, it => it.tasks[0].work = [span(4, 4), span(5, 5), span(8, 10)]) is none
  expect moved_by(before, it => it.tasks[0].started = march(5)) == "clinic-survey"
  expect moved_by(before, it => it.tasks[0].started = none) == "clinic-survey"
  expect moved_by(before, it => it.tasks[0].days = 6) == "clinic-survey"
  expect moved_by(before, it => it.tasks.remove_range(0, 2)) == "clinic-survey"
  expect moved_by(before, it => it.crews[0].closed = [span(5, 5)]) == "clinic-survey"
  expect moved_by(before, it => it.crews[0].closed = [span(9, 9)]) is none
  expect moved_by(before, it => it.tasks[0].work = [span(4, 5), span(8, 8), span(10, 11)])
    == "clinic-survey"
}

test "work that isn't listed counts as moved, since a new calendar could move it" {
  var reopened = under_way()
  reopened.crews[0].weekdays = plan.Weekday.all
  expect task_changed_in_the_past(under_way(), reopened) == "clinic-survey"
}

test "started work has moved if its start or a day before today differs, and not otherwise" {
  before = drafted(under_way()).plan
  (work, has_moved) = each<(List<Span>, Bool)>(
    ([span(4, 5), span(8, 10)], false),
    ([span(4, 5)], false),
    ([span(4, 5), span(9, 12)], false),
    ([span(4, 4), span(8, 11)], true),
    ([span(4, 5), span(7, 10)], true),
    ([span(5, 5), span(8, 10)], true),
  )
  var after = copy before.value
  (after.tasks[0].started, after.tasks[0].work) = (work[0].from, work)
  expect (task_changed_in_the_past(before, after) is not none) == has_moved
  after.tasks.remove_range(0, 2)
  expect task_changed_in_the_past(before, after) == "clinic-survey"
}
