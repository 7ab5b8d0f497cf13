// What PROTOCOL.md and NOTES.md say about plans, written the slow and obvious way, in names and
// dates. It calls none of the code that it judges.
import time { Date }
import ./changes { Change }
import ./plan { Extra, Name, Plan, Span, Task }
import ./random_plans { days_after }
import ./refusal { Code }
import ./views { TaskDates }

pub fn days_of(spans: [Span]) -> List<Date> {
  spans.flat_map(span => span.from.through(span.through))
}

pub fn spans_of(days: [Date]) -> List<Span> {
  var spans = List<Span>()
  for date in days {
    if edit spans.last() is some(span) and days_after(span.through, 1) == date {
      span.through = date
    } else {
      spans.push(Span { from: date, through: date })
    }
  }

  spans
}

pub fn has_day(spans: [Span], date: Date) -> Bool {
  spans.any(span => span.from <= date <= span.through)
}

pub fn task_named(plan: Plan, name: Name) -> Task {
  plan.tasks.first_where(task => task.name == name) else panic("no such task")
}

pub fn on_duty(plan: Plan, name: Name, date: Date) -> Int {
  crew = plan.crews.first_where(each => each.name == name) else panic("no such crew")
  weekday = ["mon", "tue", "wed", "thu", "fri", "sat", "sun"][date.weekday() - 1]
  if not crew.weekdays.any(each => each.name == weekday) or has_day(crew.closed, date) { return 0 }
  extras = crew.extra.filter(extra => (extra.from else date) <= date <= (extra.through else date))
  max(crew.count + extras.sum(extra => extra.count), 0)
}

pub fn has_crews(plan: Plan, task: Task, date: Date) -> Bool {
  task.crews.all((crew, count) => count <= on_duty(plan, crew, date))
}

// The days on which a task works if it starts on or after `from`.
pub fn work_days(plan: Plan, task: Task, from: Date) -> List<Date> {
  if task.work is some(spans) { return days_of(spans) }
  var days = List<Date>(), date = from
  while days.size < task.days {
    if has_crews(plan, task, date) { days.push(date) }
    date = days_after(date, 1)
  }

  days
}

// The plan on a later day, if work went as `rows` says.
pub fn advanced(plan: Plan, rows: [TaskDates], today: Date) -> Plan {
  var later = Plan { ..plan, today }
  for edit task in later.tasks {
    row = rows.first_where(each => each.name == task.name) else panic("the task has no dates")
    if row.start < today or task.started is not none {
      task.started = row.start
      task.work = row.work
    }
  }

  later
}

// The refusal for the first change that can't be made, if they all name something in the plan.
pub fn bad_change(plan: Plan, changes: [Change]) -> Code? {
  var dropped = List<Name>()
  for change in changes {
    name = match change {
      :crews(more) => {
        Extra { from, through, .. } = more.extra.value
        if from is none and (through else plan.today) < plan.today { return :bad_call }
        continue
      }
      :priority(_) => continue
      :permit(new) => new.task
      :duration(new) => new.task
      :drop(gone) => gone.task
    }

    if dropped.has(name) { return :missing }
    if task_named(plan, name).started is not none { return :started }
    if change is :drop(_) { dropped.push(name) }
  }

  none
}

pub fn changed(take plan: Plan, changes: [Change]) -> Plan {
  today = plan.today
  for change in changes {
    match change {
      :crews(more) => for edit crew in plan.crews {
        extra = more.extra.value
        if crew.name == more.crew {
          crew.extra.push(Extra { ..extra, from: extra.from else today })
        }
      }
      :priority(new) => for edit program in plan.programs {
        if program.name == new.program { program.priority = new.priority }
      }
      :permit(new) => for edit task in plan.tasks {
        if task.name == new.task { task.permit = new.date }
      }
      :duration(new) => for edit task in plan.tasks {
        if task.name == new.task { task.days = new.days }
      }
      :drop(gone) => plan.tasks = tasks_without(plan, gone.task)
    }
  }

  plan
}

// A task that came after `gone` lists its other prerequisites and then those of `gone`, once each.
fn tasks_without(plan: Plan, gone: Name) -> List<Task> {
  plan.tasks.filter(task => task.name != gone).map(task => {
    if not task.after.has(gone) { return task }
    var after = List<Name>()
    for name in task.after + task_named(plan, gone).after {
      if name != gone { after.push_unique(name) }
    }

    Task { ..task, after }
  })
}

// Every task that has to be done before this one can start, directly or not.
pub fn all_before(plan: Plan, task: Task) -> Set<Name> {
  var found = Set.of(task.after)
  for _ in plan.tasks {
    for name in found.keys() { found.extend(task_named(plan, name).after) }
  }

  found
}

// A changed plan once its started work has made up the days that it lost. Returns none if some task
// never can. One that lacks its crews on its first day or before today is left as it is.
pub fn made_up(plan: Plan) -> Plan? {
  var later = copy plan
  for edit task in later.tasks {
    had = days_of(task.work else continue)
    last = had.last() else continue
    lost = had.filter(date => not has_crews(plan, task, date))
    if lost.is_empty() or lost.any(date => date < plan.today or date == task.started) { continue }
    afterward = days_after(last, 1).through(days_after(last, 5 * 365))
    days =
      had.filter(date => not lost.has(date)) + afterward.filter(date => has_crews(plan, task, date))
    if days.size < task.days { return none }
    task.work = spans_of(days[..task.days])
  }

  later
}

// The refusal that a plan has to get once a trial or a replacement has changed it.
pub fn changed_fault(plan: Plan) -> Code? {
  if plan.tasks.any(task => task.days == 0 and not task.crews.is_empty()) { return :bad_plan }
  fault(made_up(plan) else return :no_room)
}

// Where a task is in a direct schedule. `done` is the morning after its last day.
pub data Slot { start: Date, done: Date, days: List<Date> }

fn slot(from: Date, days: [Date]) -> Slot {
  last = days.last() else return Slot { start: from, done: from, days }
  Slot { start: days[0], done: days_after(last, 1), days }
}

// A changed plan in the order of work that `saved` has. Returns none if that order doesn't fit.
pub fn direct(plan: Plan, saved: [TaskDates]) -> Map<Name, Slot>? {
  var slots = Map<Name, Slot>()
  for task in plan.tasks {
    if task.started is some(date) { slots[task.name] = slot(date, work_days(plan, task, date)) }
  }

  // Sorting leaves tasks with equal starts as the plan lists them.
  var waiting = plan.tasks.filter(task => task.started is none).sorted_by(task => {
    saved.first_where(row => row.name == task.name)?.start else panic("the task has no dates")
  })

  while not waiting.is_empty() {
    // A task that needs no crews doesn't have to wait its turn for them.
    no_crews = waiting.find_where(task => {
      task.crews.is_empty() and task.after.all(name => slots.has(name))
    })

    task = waiting.remove(no_crews else 0)
    slots[task.name] = try earliest_slot(plan, slots, task)
  }

  slots
}

// A generated plan's calendars soon repeat each week, so what doesn't fit in five years never does.
fn earliest_slot(plan: Plan, slots: Map<Name, Slot>, task: Task) -> Slot? {
  var ready = max(plan.today, task.permit else plan.today)
  for name in task.after {
    ready = max(ready, slots.get(name)?.done else panic("it has no slot"))
  }

  var days = List<Date>()
  for date in ready.through(days_after(ready, 5 * 365)) {
    if days.size == task.days { return slot(ready, days) }
    if task.crews.any((crew, count) => count > on_duty(plan, crew, date)) { continue }
    at_work = plan.tasks.filter(other => slots.get(other.name)?.days.has(date) else false)
    is_free = task.crews.all((crew, count) => {
      count + at_work.sum(other => Int(other.crews.get(crew) else 0)) <= on_duty(plan, crew, date)
    })

    // A task can't pause for other work, so it has to begin again.
    if is_free { days.push(date) } else { days.clear() }
  }

  none
}

// The refusal that a plan has to get, if its names are in order and it's within the limits.
pub fn fault(plan: Plan) -> Code? {
  if plan.tasks.any(task => task.days == 0 and not task.crews.is_empty()) { return :bad_plan }
  if plan.tasks.any(task => not could_have_started(plan, task)) { return :bad_plan }

  var in_use = Map<(Name, Date), Int>()
  for task in plan.tasks {
    for date in work_days(plan, task, task.started else continue) {
      for crew, count in task.crews { in_use.get_or_insert((crew, date), 0) += count }
    }
  }

  for (crew, date), count in in_use {
    if count > on_duty(plan, crew, date) { return :started }
  }

  none
}

fn could_have_started(plan: Plan, task: Task) -> Bool {
  start = task.started else return task.work is none
  days = work_days(plan, task, start)
  (task.permit else start) <= start <= plan.today
    and days.size == task.days
    and (days.first() else start) == start
    and every i in 1..days.size { days[i - 1] < days[i] }
    and task.after.all(name => {
      before = task_named(plan, name)
      before.started is some(began)
        and began <= start
        and work_days(plan, before, began).all(date => date < start)
    })
}

// Whether some task needs more crews than there will be once every loan with an end has ended.
// Nothing else in a generated plan is a reason for `no_room`.
pub fn may_have_no_room(plan: Plan) -> Bool {
  plan.crews.any(crew => {
    left = crew.count + crew.extra.filter(extra => extra.through is none).sum(extra => extra.count)
    plan.tasks.any(
      task => task.started is none and task.crews.get(crew.name) is some(n) and n > left
    )
  })
}
