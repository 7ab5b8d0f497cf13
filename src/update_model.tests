// What PROTOCOL.md and NOTES.md say about reports, written the slow and obvious way, in names and
// dates. It calls none of the code that it judges.
import time { Date }
import ./audit { Audit }
import ./model { days_of, has_crews, has_day, spans_of, task_named }
import ./plan { Name, Plan, Task }
import ./random_plans { days_after }
import ./refusal { Code }
import ./report { Report }
import ./views { TaskDates }

// If several reports are bad, the refusal may be for any of them. A sound update has to be accepted
// if some order of work fits its plan, and then has the saved order if that does.
pub type Expected = sound(plan: Plan, held: List<Name>) | refused(List<Code>)

// The reports have to be on different tasks of the plan, and have fields that go together.
pub fn expected(saved: Audit, today: Date, reports: [Report]) -> Expected {
  var plan = Plan { ..saved.plan, today }, codes = List<Code>()
  for report in reports {
    edit task = plan.tasks.first_where(each => each.name == report.task) else panic("no such task")
    task = reported(saved, today, report) catch Code(code) {
      codes.push(code)
      continue
    }
  }

  if not codes.is_empty() { return :refused(codes) }
  unreported = plan.tasks
    .filter(task => task.started is none and not reports.any(report => report.task == task.name))
    .map(task => task.name)
  for name in unreported.sorted_by(each => saved.row(each).start) {
    pass_milestones(edit plan, saved, unreported)
    row = saved.row(name)
    id = plan.tasks.find_where(task => task.name == name) else panic("no such task")
    task = plan.tasks[id]
    if task.days == 0 or row.start >= today { continue }
    if task.after.all(before => done(plan, before) is some(date) and date <= row.start)
        and days_of(row.work).all(date => has_free_crews(plan, task, date)) {
      plan.tasks[id] = Task { ..task, started: row.start, work: row.work }
    }
  }

  pass_milestones(edit plan, saved, unreported)
  if model.fault(plan) is some(code) { return :refused([code]) }
  held = unreported.filter(name => {
    saved.row(name).start < today and task_named(plan, name).started is none
  })

  :sound(plan, held)
}

// Tries every order of the waiting tasks that begins with `placed`, so there can only be a few.
pub fn fits_some_order(plan: Plan, placed: [Name] = []) -> Bool {
  ready = plan.tasks.filter(task => {
    task.started is none
      and not placed.has(task.name)
      and task.after.all(name => placed.has(name) or task_named(plan, name).started is not none)
  })

  if not ready.is_empty() {
    return ready.any(task => fits_some_order(plan, placed + [task.name]))
  }

  turns = List.filled_by(placed.size, i => {
    TaskDates { name: placed[i], start: days_after(plan.today, i), work: [] }
  })

  model.direct(plan, turns) is not none
}

fn reported(saved: Audit, today: Date, report: Report) -> Task fails Code {
  task = task_named(saved.plan, report.task)
  if report.waiting {
    if task.started is not none { fail Code.started }
    return task
  }

  start = report.started else saved.row(task.name).start
  last = report.finished else start
  if not start <= last < today { fail Code.bad_call }
  if (task.started else start) != start { fail Code.started }

  past = days_of(task.work else []).filter(date => date < saved.plan.today)
  from = if task.started is none { start } else { saved.plan.today }
  open = from.through(days_after(today, 2 * 365)).filter(date => has_crews(saved.plan, task, date))
  if report.finished is not none and past.any(date => date > last) { fail Code.started }
  if not [start, last].all(date => has_crews(saved.plan, task, date)) { fail Code.bad_plan }
  if report.finished is not none and not (past + open).has(last) { fail Code.started }

  total = if report.finished is not none {
    (past + open).count(date => date <= last)
  } else if report.left is some(left) {
    (past + open).count(date => date < today) + left
  } else {
    Int(task.days)
  }

  if total > (past + open).size { fail Code.no_room }
  Task { ..task, days: total, started: start, work: spans_of((past + open)[..total]) }
}

// The morning on which a task is done, if it has started.
fn done(plan: Plan, name: Name) -> Date? {
  task = task_named(plan, name)
  days_of(try task.work).last().map(date => days_after(date, 1)) else task.started
}

fn has_free_crews(plan: Plan, task: Task, date: Date) -> Bool {
  at_work = plan.tasks.filter(other => has_day(other.work else [], date))
  task.crews.all((crew, count) => {
    count + at_work.sum(other => Int(other.crews.get(crew) else 0))
      <= model.on_duty(plan, crew, date)
  })
}

// Goes on until no more of them have been reached.
fn pass_milestones(edit plan: Plan, saved: Audit, names: [Name]) {
  for id in 0..plan.tasks.size {
    task = plan.tasks[id]
    if task.days > 0 or task.started is not none or not names.has(task.name) { continue }
    if task.after.any(before => done(plan, before) is none) { continue }
    var reached = max(saved.plan.today, task.permit else saved.plan.today)
    for before in task.after { reached = max(reached, done(plan, before) else reached) }
    if reached >= plan.today { continue }
    plan.tasks[id] = Task { ..task, started: reached, work: [] }
    return pass_milestones(edit plan, saved, names)
  }
}
