import random { Rng }
import ./audit { Audit }
import ./links
import ./planner { Draft, Planner }
import ./random_plans { days_after, some_plan, some_reports }
import ./refusal { Code }
import ./report
import ./samples { drafted, march, milestone, survey, two_surveys }
import ./update_model

fn audit_of(found: Scenario) -> Audit {
  Audit { plan: found.plan, dates: report.task_dates(found) }
}

// Takes a generated plan through a few updates. Returns each one's refusal, or whether it held a
// task.
fn some_weeks(seed: u64) -> List<(Code?, Bool)> {
  var rng = random.new(seed), outcomes = List<(Code?, Bool)>()
  var saved = Planner(Draft(Frozen.of(some_plan(edit rng, max_tasks: 30)))).continued(5).best
  for _ in 0..4 {
    before = audit_of(saved)
    today = days_after(saved.plan.today, rng.below(15))
    reports = some_reports(edit rng, before.plan, before.dates, today)
    match update_model.expected(before, today, reports) {
      :refused(codes) => {
        code = refusal_of(saved, today, reports)
        expect codes.any(each => each == code)
        outcomes.push((code, false))
      }
      :accepted(schedule, held) => {
        later = advance(saved, today, reports)
        expect audit_of(later.scenario) == schedule and later.held == held
        schedule.check_schedule()
        schedule.check_past(before)
        for task in schedule.plan.tasks {
          schedule.check_explanation(task.name, links.explanation(later.scenario, task.name))
        }

        expect audit_of(Planner(Draft.for_trial(saved, later.scenario.plan, [], seed)).best)
          == schedule
        saved = scenario.restore(later.scenario.plan, later.scenario.start_dates())
        outcomes.push((none, not held.is_empty()))
      }
    }
  }

  outcomes
}

fn refusal_of(saved: Scenario, today: Date, reports: List<Report>) -> Code? {
  _ = advance(saved, today, reports) catch refusal { return refusal.code }
  none
}

test "each update does just what the model says, and what a trial of it shows" (seed: u64) {
  set_time_limit(120s)
  _ = some_weeks(seed)
}

test "generated updates are often accepted, often hold tasks, and meet the usual refusals" {
  outcomes = List.filled_by(120, seed => some_weeks(u64(seed))).flat_map(weeks => weeks)
  expect outcomes.count(outcome => outcome.0 is none) >= 240
  expect outcomes.count(outcome => outcome.1) >= 20
  for code in [Code.bad_call, Code.bad_plan, Code.started] {
    expect outcomes.count(outcome => outcome.0 == code) >= 5
  }
}

test "with nothing to report, work goes as scheduled" (seed: u64) {
  var rng = random.new(seed)
  saved = Planner(Draft(Frozen.of(some_plan(edit rng)))).continued(5).best
  today = days_after(saved.plan.today, rng.below(40))
  later = advance(saved, today, some([]))
  expect audit_of(later.scenario) == audit_of(saved.advanced(today)) and later.held == some([])
}

test "of unreported tasks that were to start together, the first listed keeps the last crew" {
  var plan = two_surveys()
  plan.crews[0].count = 2
  plan.tasks = [
    survey("a", "school", 1, ["go"]),
    survey("b", "school", 1),
    survey("c", "clinic", 1),
  ]
  plan.tasks.insert(each(0..4), milestone("go", "school", []))
  starts = plan.tasks.map(task => if task.name == "c" { march(2) } else { march(1) })
  saved = scenario.restore(Frozen.of(plan), starts)
  expect advance(saved, march(3), [Report { task: "c", started: march(1) }]).held == some(["b"])
}

test "a report may begin before the saved schedule's first day, or after its last" {
  saved = drafted(two_surveys())
  start = Date { year: each(2026, 2060), month: 3, day: 2 }
  reports: List<Report> = [
    Report { task: "school-survey", waiting: true },
    Report { task: "clinic-survey", started: start, finished: start },
  ]
  later = advance(saved, max(days_after(start, 1), march(2)), reports).scenario
  expect later.plan.tasks[0].days == 1 and later.start_dates()[0] == start
  audit_of(later).check_schedule()
}
