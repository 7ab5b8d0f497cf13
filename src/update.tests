import random { Rng }
import ./audit { audit_of, direct_from }
import ./draft { Draft }
import ./links
import ./plan { Crew, Extra, Program }
import ./random_plans { days_after, some_plan, some_reports }
import ./refusal { Code }
import ./samples { drafted, march, milestone, survey, two_surveys }
import ./update_model
import ./views

// Takes a generated plan through a few updates. Returns each one's refusal, or whether it held a
// task.
fn some_weeks(seed: u64) -> List<(Code?, Bool)> {
  var rng = random.new(seed), outcomes = List<(Code?, Bool)>()
  var saved = Draft(Frozen.of(some_plan(edit rng, max_tasks: 30)))
    .schedule_or_give_up()
    .search_further(5).best
  for _ in 0..4 {
    before = audit_of(saved)
    today = days_after(saved.plan.today, rng.below(15))
    reports = some_reports(edit rng, before.plan, before.dates, today)
    match update_model.expected(before, today, reports) {
      :refused(codes) => {
        code = refusal_of(saved, today, reports)
        expect codes.any(each => each == code)
        outcomes.push((code, false))
      }
      :sound(plan, held) => {
        schedule = direct_from(plan, before) else panic("these crews never leave")
        later = advance(saved, today, reports)
        expect audit_of(later.scenario) == schedule and later.held == held
        schedule.check_schedule()
        schedule.check_past(before)
        for task in schedule.plan.tasks {
          schedule.check_explanation(task.name, links.explanation(later.scenario, task.name))
        }

        expect audit_of(
          Draft.for_trial(saved, later.scenario.plan, [], seed).schedule_or_give_up().best
        ) == schedule
        saved = scenario.restore(later.scenario.plan, later.scenario.start_dates())
        outcomes.push((none, not held.is_empty()))
      }
    }
  }

  outcomes
}

fn refusal_of(saved: Scenario, today: Date, reports: List<Report>) -> Code? {
  _ = advance(saved, today, reports) catch refusal { return refusal.code }
  none
}

test "each update does just what the model says, and what a trial of it shows" (seed: u64) {
  set_time_limit(120s)
  _ = some_weeks(seed)
}

test "generated updates are often accepted, often hold tasks, and meet the usual refusals" {
  outcomes = List.filled_by(120, seed => some_weeks(u64(seed))).flat_map(weeks => weeks)
  expect outcomes.count(outcome => outcome.0 is none) >= 240
  expect outcomes.count(outcome => outcome.1) >= 20
  for code in [Code.bad_call, Code.bad_plan, Code.started] {
    expect outcomes.count(outcome => outcome.0 == code) >= 5
  }
}

// A few surveys, of which some also need a crew that leaves soon after their saved days.
fn some_hired_work(edit rng: Rng) -> Scenario {
  var plan = Plan { ..two_surveys(), programs: [Program { name: "p" }], tasks: [] }
  plan.crews[0].count = rng.between(1, 2)
  for i in 0..rng.between(3, 5) {
    after: List<Name> = if i > 0 and rng.chance(0.3) { ["t{rng.below(i)}"] } else { [] }
    plan.tasks.push(survey("t{i}", "p", rng.between(2, 4), after))
  }

  free = drafted(plan)
  for id, row in views.task_dates(free) {
    if row.start == plan.today or rng.chance(0.5) { continue }
    hire = Extra {
      count: 1,
      through: days_after(row.work[row.work.size - 1].through, rng.below(4)),
    }

    plan.crews.push(Crew { name: row.name, count: 0, extra: [hire] })
    plan.tasks[id].crews[row.name] = 1
  }

  scenario.restore(Frozen.of(plan), free.start_dates())
}

type Fit = saved_order | another_order | no_order

fn overrun_hired_work(seed: u64) -> Fit {
  var rng = random.new(seed)
  saved = some_hired_work(edit rng)
  before = audit_of(saved)
  reports = before.dates
    .filter(row => row.start == march(1))
    .map(row => Report { task: row.name, left: rng.between(1, 6) })
  :sound(plan, held) = update_model.expected(before, march(2), reports) else panic("they're true")
  if not update_model.fits_some_order(plan) {
    expect refusal_of(saved, march(2), reports) == :no_room
    return :no_order
  }

  expect refusal_of(saved, march(2), reports) is none
  later = advance(saved, march(2), reports)
  schedule = audit_of(later.scenario)
  expect schedule.plan == plan and later.held == held
  schedule.check_schedule()
  (updated, _) = with_reports(saved, march(2), reports)
  expect audit_of(Draft.for_trial(saved, updated.plan, [], default_seed).schedule_or_give_up().best)
    == schedule
  for task in plan.tasks {
    schedule.check_explanation(task.name, links.explanation(later.scenario, task.name))
  }

  expect schedule == (direct_from(plan, before) else return :another_order)
  :saved_order
}

test "true reports on a small plan are accepted just when some order of work fits" (seed: u64) {
  set_time_limit(120s)
  _ = overrun_hired_work(seed)
}

test "generated overruns often need another order, and often fit the saved one or none" {
  set_time_limit(120s)
  fits = List.filled_by(60, seed => overrun_hired_work(u64(seed)))
  for fit in Fit.all { expect fits.count(each => each == fit) >= 5 }
}

test "time doesn't go back, with or without progress" {
  saved = drafted(two_surveys()).advanced(march(9))
  reports = each<List<Report>?>(none, some([]))
  expect advance(saved, march(8), reports) fails Refusal { code: :bad_call, .. }
}

test "with nothing to report, work goes as scheduled" (seed: u64) {
  var rng = random.new(seed)
  saved = Draft(Frozen.of(some_plan(edit rng))).schedule_or_give_up().search_further(5).best
  today = days_after(saved.plan.today, rng.below(40))
  later = advance(saved, today, some([]))
  expect audit_of(later.scenario) == audit_of(saved.advanced(today)) and later.held == some([])
}

test "of unreported tasks that were to start together, the first listed keeps the last crew" {
  var plan = two_surveys()
  plan.crews[0].count = 2
  plan.tasks = [
    survey("a", "school", 1, ["go"]),
    survey("b", "school", 1),
    survey("c", "clinic", 1),
  ]
  plan.tasks.insert(each(0..4), milestone("go", "school", []))
  starts = plan.tasks.map(task => if task.name == "c" { march(2) } else { march(1) })
  saved = scenario.restore(Frozen.of(plan), starts)
  expect advance(saved, march(3), [Report { task: "c", started: march(1) }]).held == some(["b"])
}

test "a report may begin before the saved schedule's first day, or after its last" {
  saved = drafted(two_surveys())
  start = Date { year: each(2026, 2060), month: 3, day: 2 }
  reports: List<Report> = [
    Report { task: "school-survey", waiting: true },
    Report { task: "clinic-survey", started: start, finished: start },
  ]
  later = advance(saved, max(days_after(start, 1), march(2)), reports).scenario
  expect later.plan.tasks[0].days == 1 and later.start_dates()[0] == start
  audit_of(later).check_schedule()
}
