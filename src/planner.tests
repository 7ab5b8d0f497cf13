import random
import ./audit { Audit }
import ./changes
import ./links
import ./model
import ./plan { Span }
import ./random_plans { days_after, some_changes, some_plan }
import ./report

fn audit_of(plan: Plan, found: Scenario) -> Audit {
  Audit { plan, dates: report.task_dates(found) }
}

fn audit(plan: Plan, found: Scenario, baseline: Scenario? = none) {
  checker = audit_of(plan, found)
  checker.check_schedule()
  checker.check_summary(report.summary(found))
  if baseline is some(saved) {
    checker.check_summary(report.comparison(found, saved), audit_of(saved.plan, saved))
  }

  for task in plan.tasks {
    checker.check_explanation(task.name, links.explanation(found, task.name))
  }
}

// Searches, and checks each schedule on the way.
fn audited_search(plan: Plan, baseline: Scenario? = none) -> Scenario {
  var planner = Planner(Frozen.of(plan), baseline: baseline)
  audit(plan, planner.best, baseline)
  while planner.rounds() < 20 {
    next = planner.continued(20)
    if next.step > planner.step {
      expect report.summary(next.best).cost < report.summary(planner.best).cost
      audit(plan, next.best, baseline)
    }

    planner = next
  }

  planner.best
}

// Takes a generated plan through its upload, an advance and a trial. Returns the trial's refusal.
fn upload_advance_and_try(seed: u64) -> refusal.Code? {
  var rng = random.new(seed)
  plan = some_plan(edit rng)
  uploaded = audited_search(plan)
  rows = report.task_dates(uploaded)

  today = days_after(plan.today, rng.below(if rng.chance(0.1) { 200 } else { 15 }))
  later = uploaded.advanced(today)
  expect later.plan.value == model.advanced(plan, rows, today)
  expect report.task_dates(later) == rows
  audit(later.plan, later)

  picked = some_changes(edit rng, later.plan)
  changed = model.changed(later.plan, picked) else {
    expect changes.apply(later.plan, picked) fails Refusal { code: :started, .. }
    return :started
  }

  expect changes.apply(later.plan, picked) == changed
  tried = audited_search(changed, later) catch Refusal(refused) {
    expect refused.code == (model.fault(changed) else :no_room)
    expect refused.code != :no_room or model.may_have_no_room(changed)
    return refused.code
  }

  expect model.fault(changed) is none
  for row in rows {
    if row.start < today { expect report.task_dates(tried).has(row) }
  }

  none
}

test "every schedule, summary and explanation holds up, through an upload and a later trial" (
  seed: u64,
) {
  _ = upload_advance_and_try(seed)
}

test "most generated trials are accepted, and the rest meet each kind of refusal" {
  outcomes = List.filled_by(60, seed => upload_advance_and_try(u64(seed)))
  expect outcomes.count(outcome => outcome is none) >= 30
  expect outcomes.has(:started) and outcomes.has(:bad_plan) and outcomes.has(:no_room)
}

test "whatever work an upload says has started, it's refused or scheduled around" (seed: u64) {
  var rng = random.new(seed)
  var plan = some_plan(edit rng, max_tasks: 10)
  today = plan.today
  for edit task in plan.tasks {
    if not rng.chance(if task.after.is_empty() { 0.5 } else { 0.05 }) { continue }
    from = days_after(today, rng.between(-11, 1))
    task.started = from
    if task.days > 0 and rng.chance(0.2) {
      task.work = [Span { from, through: days_after(from, task.days - 1) }]
    }
  }

  _ = audited_search(plan) catch Refusal(refusal) {
    expect refusal.code is :bad_plan | :started
    return
  }
}
