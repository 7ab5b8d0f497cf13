import ./plan { Plan, Program }
import ./random_plans { days_after }
import ./refusal { Refusal }
import ./resolve { horizon }
import ./samples { drafted, march, survey, two_surveys }

test "the program with the higher priority gets the crew first" {
  expect summary(drafted(two_surveys())) == Summary {
    cost: 2 * 500 + 1_200,
    programs: [Goal { name: "school", date: march(6) }, Goal { name: "clinic", date: march(13) }],
    milestones: [Goal { name: "clinic-ready", date: march(13) }],
  }
}

test "a task's work is listed around its weekends, and one that needs no crew runs through them" {
  tasks = [
    survey("survey", "school", 7),
    plan.Task { name: "curing", program: "school", days: 7, after: ["survey"] },
  ]
  dates = task_dates(drafted(Plan { ..two_surveys(), tasks }))
  expect dates[0].work
    == [Span { from: march(1), through: march(5) }, Span { from: march(8), through: march(9) }]
  expect dates[1].work == [Span { from: march(10), through: march(16) }]
}

test "an empty plan has an empty schedule" {
  empty = Plan { today: march(1), crews: [], programs: [Program { name: "idle" }], tasks: [] }
  expect summary(drafted(empty)) == Summary { cost: 0, programs: [], milestones: [] }
}

test "a permit can hold a milestone until the horizon, but not past it" {
  last = days_after(march(1), horizon)
  var delayed = two_surveys()
  delayed.tasks[1].permit = last
  expect summary(drafted(delayed)).milestones == [Goal { name: "clinic-ready", date: last }]
  delayed.tasks[1].permit = each(days_after(last, 1), Date { year: 9999, month: 12, day: 31 })
  expect drafted(delayed) fails Refusal { code: :no_room, .. }
}

test "a task that needs more crews than there ever are is refused" {
  var short = two_surveys()
  short.tasks[2].crews["surveyors"] = 2
  expect drafted(short) fails Refusal {
    code: :no_room,
    message: "found no room for school-survey within 30 years of 2027-03-01",
  }
}
