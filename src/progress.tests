import json
import ./dates { joined }
import ./model
import ./plan { Extra, Span }
import ./refusal { Code }
import ./report { by_task }
import ./samples { drafted, march, span, survey, two_surveys }

// The school's survey is saved on 1 to 5 March, and the clinic's on 8 to 12.
fn saved_on(day: Int) -> Scenario { drafted(two_surveys()).advanced(march(day)) }

fn applied(saved: Scenario, day: Int, reports: [Report]) -> Plan {
  apply(saved, march(day), by_task(saved.plan, reports))
}

// The work that a report gives its task.
fn work(saved: Scenario, day: Int, report: Report) -> List<Span> {
  task = applied(saved, day, [report]).tasks.first_where(each => each.name == report.task)
    else panic("it's in the plan")
  spans = joined(task.work else [])
  expect task.days == model.days_of(spans).size
  expect task.started == spans.first()?.from
  spans
}

const school = Report { task: "school-survey" }
const clinic = Report { task: "clinic-survey" }

test "a report's days are the same whether or not its task had started" {
  saved = saved_on(each(1, 3))
  expect work(saved, 8, Report { ..school, left: 2 }) == [span(1, 5), span(8, 9)]
  expect work(saved, 3, Report { ..school, left: 1 }) == [span(1, 3)]
  expect work(saved, 15, Report { ..school, finished: march(9) }) == [span(1, 5), span(8, 9)]
  expect work(saved, 15, Report { ..school, finished: march(2) }) == [span(1, 2)]
  expect work(saved, 15, Report { ..school, started: march(1) }) == [span(1, 5)]
}

test "a waiting task works from its real start, even one before the saved date" {
  saved = saved_on(8)
  expect work(saved, 15, Report { ..clinic, started: march(10) }) == [span(10, 12), span(15, 16)]
  expect work(saved, 8, Report { ..clinic, started: march(5), left: 1 }) == [span(5, 5), span(8, 8)]
  expect applied(saved, 15, [Report { ..clinic, waiting: true }]).tasks == saved.plan.tasks

  friday = Date { year: 2027, month: 2, day: 26 }
  expect work(saved, 8, Report { ..clinic, started: friday, finished: friday })
    == [Span { from: friday, through: friday }]
}

test "a report keeps the days that a task skipped before the saved date, and no later ones" {
  var plan = Plan { ..two_surveys(), today: march(4) }
  (plan.tasks[2].started, plan.tasks[2].work) = (march(1), [span(1, 1), span(9, 12)])
  expect work(drafted(plan), 5, Report { ..school, started: march(1) })
    == [span(1, 1), span(4, 5), span(8, 9)]
}

test "a task that was done can be reopened, but only from the saved date" {
  saved = saved_on(9)
  expect work(saved, 10, Report { ..school, left: 1 }) == [span(1, 5), span(9, 10)]
  expect work(saved, 10, Report { ..school, finished: march(5) }) == [span(1, 5)]
  expect work(saved, 10, Report { ..school, finished: march(8) }) fails Refusal {
    code: :started,
    ..,
  }
}

test "a report that can't be right is refused, with its task's name" {
  (name, fields, code) = each<(Text, Text, Code)>(
    ("bridge", `"left": 1`, :missing),
    ("school-survey", `"left": 1}, {"task": "school-survey", "left": 1`, :bad_call),
    ("school-survey", `"waiting": false`, :bad_call),
    ("clinic-survey", `"waiting": true, "started": "2027-03-05"`, :bad_call),
    ("clinic-survey", `"waiting": true, "left": 1`, :bad_call),
    ("school-survey", `"left": 1, "finished": "2027-03-05"`, :bad_call),
    ("school-survey", `"left": -1`, :bad_call),
    ("school-survey", `"left": 2996`, :bad_call),
    ("school-survey", `"left": 9223372036854775807`, :bad_call),
    ("school-survey", `"finished": "2027-02-26"`, :bad_call),
    ("clinic-survey", `"started": "2027-03-08"`, :bad_call),
    ("clinic-ready", `"started": "2027-03-05", "finished": "2027-03-05"`, :bad_call),
    ("school-survey", `"started": "2027-02-26"`, :started),
    ("clinic-survey", `"started": "2027-03-07"`, :bad_plan),
    ("clinic-survey", `"started": "1927-03-07"`, :bad_plan),
  )
  reports = json.decode_strict<List<Report>>("[\{\"task\": \"{name}\", {fields}}]")
  _ = applied(saved_on(4), 8, reports) catch refusal {
    expect refusal.code == code and refusal.message.contains(name)
    return
  }

  panic("it was accepted")
}

test "an overrun has to fit its calendar" {
  var plan = two_surveys()
  plan.crews[0].extra = [Extra { count: -1, from: march(15) }]
  expect work(drafted(plan), 8, Report { ..school, left: 6 }) fails Refusal { code: :no_room, .. }
}

test "reports can take a plan up to its limit on working days, but not over" {
  var plan = Plan {
    ..two_surveys(),
    tasks: List.filled_by(100, i => survey("t{i}", "clinic", 2_500)),
  }

  plan.crews[0].count = 100
  saved = drafted(plan)
  longer = Report { task: "t0", left: 2_500 }
  expect applied(saved, 2, [longer]) fails Refusal { code: :bad_plan, .. }
  expect applied(saved, 2, [longer, Report { task: "t99", left: 2_498 }]).tasks[0].days == 2_501
}
