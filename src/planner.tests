import format { Flat }
import random { Rng }
import time { Date }
import ./audit { Audit }
import ./changes { Change, MoreCrews, NewPermit, NewPriority }
import ./links
import ./plan { Crew, Extra, Name, Program, Span, Task, Weekday }
import ./report
import ./samples { march }

fn some_day(edit rng: Rng) -> Date { march(rng.between(1, 31)) }

fn some_crew(edit rng: Rng, name: Name) -> Crew {
  closing = rng.between(1, 28)
  Crew {
    name,
    count: rng.between(2, 3),
    weekdays: rng.sample(Weekday.all, rng.between(4, 7)),
    closed: [Span { from: march(closing), through: march(closing + rng.below(4)) }],
    extra: [Extra { count: rng.between(-3, 2), through: some_day(edit rng) }],
  }
}

fn some_task(edit rng: Rng, id: Size) -> Task {
  var task = Task { name: "t{id}", program: "p{rng.below(2)}", days: rng.below(5) }
  for crew in ["surveyors", "inspectors"] {
    if task.days > 0 and rng.chance(0.7) { task.crews[crew] = rng.between(1, 2) }
  }

  for _ in 0..min(id, rng.below(3)) { task.after.push("t{rng.below(id)}") }
  if rng.chance(0.2) { task.permit = some_day(edit rng) }
  task
}

fn some_plan(edit rng: Rng) -> Plan {
  var tasks = List.filled_by(10, id => some_task(edit rng, id))
  rng.shuffle(edit tasks)
  Plan {
    today: march(rng.between(1, 7)),
    crews: [some_crew(edit rng, "inspectors"), some_crew(edit rng, "surveyors")],
    programs: [Program { name: "p0" }, Program { name: "p1", priority: 2 }],
    tasks,
  }
}

fn some_changes(edit rng: Rng, plan: Plan) -> List<Change> {
  extra = Extra { count: rng.between(1, 2), from: some_day(edit rng) }
  var picked: List<Change> = [
    :crews(MoreCrews { crew: "surveyors", extra: Flat(extra) }),
    :priority(NewPriority { program: "p0", priority: rng.between(1, 9) }),
  ]
  if plan.tasks.first_where(task => task.started is none) is some(waiting) {
    picked.push(:permit(NewPermit { task: waiting.name, date: some_day(edit rng) }))
  }

  picked
}

fn audit(plan: Plan, found: Scenario) {
  checker = Audit { plan, dates: report.task_dates(found) }
  checker.check_schedule()
  for task in plan.tasks {
    checker.check_explanation(task.name, links.explanation(found, task.name))
  }
}

// Searches, and checks each schedule on the way.
fn audited_search(plan: Plan, baseline: Scenario? = none) -> Scenario {
  var planner = Planner(Frozen.of(plan), baseline: baseline)
  audit(plan, planner.best)
  while planner.rounds() < 20 {
    next = planner.continued(20)
    if next.step > planner.step {
      expect report.summary(next.best).cost < report.summary(planner.best).cost
      audit(plan, next.best)
    }

    planner = next
  }

  planner.best
}

test "every schedule and explanation holds up, through a plan's upload and a later trial" (
  seed: u64,
) {
  var rng = random.new(seed)
  uploaded = audited_search(some_plan(edit rng))
  today = march(rng.between(7, 20))
  later = uploaded.advanced(today)
  audit(later.plan, later)

  tried = audited_search(changes.apply(later.plan, some_changes(edit rng, later.plan)), later)
  for row in report.task_dates(uploaded) {
    if row.start < today { expect report.task_dates(tried).has(row) }
  }
}

test "whatever work an upload says has started, it's refused or scheduled around" (seed: u64) {
  var rng = random.new(seed)
  var plan = Plan { ..some_plan(edit rng), today: march(12) }
  for edit task in plan.tasks {
    if not rng.chance(if task.after.is_empty() { 0.5 } else { 0.05 }) { continue }
    from = rng.between(1, 13)
    task.started = march(from)
    if task.days > 0 and rng.chance(0.2) {
      task.work = [Span { from: march(from), through: march(from + task.days - 1) }]
    }
  }

  _ = audited_search(plan) catch Refusal(refusal) {
    expect refusal.code is :bad_plan | :started
    return
  }
}
