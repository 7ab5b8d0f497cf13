import ./links
import ./samples { drafted, march, two_surveys }
import ./views

fn started_tasks(scenario: Scenario) -> List<Bool> {
  scenario.plan.tasks.map(task => task.started is not none)
}

test "a task has started once its first day is over" {
  first = drafted(two_surveys())
  expect started_tasks(first.advanced(march(1))) == [false, false, false]
  expect started_tasks(first.advanced(march(8))) == [false, false, true]
  expect started_tasks(first.advanced(march(9))) == [true, false, true]
  expect started_tasks(first.advanced(march(14))) == [true, true, true]
}

test "time passing changes no date, and leaves every task explained" {
  first = drafted(Plan { ..two_surveys(), today: march(6) })
  later = first.advanced(march(each(6..12))).advanced(march(each(12..24)))
  expect views.task_dates(later) == views.task_dates(first)
  expect views.task_dates(restore(later.plan, later.start_dates())) == views.task_dates(first)
  for task in later.plan.tasks { expect links.explanation(later, task.name).task == task.name }
}

test "time doesn't go past the horizon" {
  first = drafted(two_surveys())
  expect first.advanced(Date { year: 2100, month: 1, day: 1 }) fails Refusal { code: :bad_plan, .. }
}
