// Generated plans and changes. Their dates all fall within a few weeks of the plan's `today`, so
// that tasks, closures and permits often collide.
import format { Flat }
import random { Rng }
import time { Date }
import ./changes { Change, DroppedTask, MoreCrews, NewDuration, NewPermit, NewPriority }
import ./plan { Crew, Extra, Name, Plan, Program, Span, Task, Weekday }
import ./report { Report }
import ./views { TaskDates }

pub fn days_after(date: Date, days: Int) -> Date {
  date.plus_days(days) else panic("it's between the years 0 and 9999")
}

fn near(edit rng: Rng, today: Date) -> Date { days_after(today, rng.between(-15, 40)) }

// Half are just before a date on which calendar arithmetic tends to slip.
fn some_today(edit rng: Rng) -> Date {
  if rng.chance(0.5) {
    return Date.from_day_number(rng.between(-719_000, 2_900_000))
  }

  edges = [
    Date { year: 0, month: 2, day: 29 },
    Date { year: 1970, month: 1, day: 1 },
    Date { year: 2028, month: 1, day: 1 },
    Date { year: 2028, month: 2, day: 29 },
    Date { year: 2100, month: 3, day: 1 },
    Date { year: 9969, month: 1, day: 1 },
  ]
  days_after(edges[rng.below(edges.size)], -rng.below(14))
}

fn some_span(edit rng: Rng, today: Date) -> Span {
  from = near(edit rng, today)
  Span { from, through: days_after(from, rng.below(8)) }
}

// Crews that are lent out come back, unless `may_leave` is true.
fn some_extra(edit rng: Rng, today: Date, may_leave: Bool) -> Extra {
  count = rng.between(-3, 2)
  span = some_span(edit rng, today)
  has_end = rng.chance(0.7) or (count < 0 and not may_leave)
  Extra {
    count,
    from: if rng.chance(0.7) { span.from } else { none },
    through: if has_end { span.through } else { none },
  }
}

// Every crew works on `shared_day`, so any of them can work together.
fn some_crew(edit rng: Rng, name: Name, today: Date, shared_day: Weekday) -> Crew {
  var weekdays = rng.sample(Weekday.all, rng.between(2, 7))
  weekdays.push_unique(shared_day)
  Crew {
    name,
    count: rng.between(1, 4),
    weekdays,
    closed: List.filled_by(rng.below(4), _ => some_span(edit rng, today)),
    extra: List.filled_by(rng.below(4), _ => some_extra(edit rng, today, may_leave: false)),
  }
}

fn some_days(edit rng: Rng) -> Int {
  rng.below(if rng.chance(0.05) { 30 } else { 5 })
}

// It comes after some of the tasks that the plan has so far.
fn some_task(edit rng: Rng, plan: Plan) -> Task {
  id = plan.tasks.size
  program = plan.programs[rng.below(plan.programs.size)].name
  var task = Task { name: "t{id}", program, days: some_days(edit rng) }
  for crew in rng.sample(plan.crews, plan.crews.size) {
    if task.days > 0 and rng.chance(0.5) { task.crews[crew.name] = rng.between(1, crew.count) }
  }

  for _ in 0..min(id, rng.below(4)) { task.after.push("t{rng.below(id)}") }
  if rng.chance(0.2) { task.permit = near(edit rng, plan.today) }
  task
}

// A plan that can be scheduled, in which nothing has started.
pub fn some_plan(edit rng: Rng, max_tasks: Int = 40) -> Plan {
  today = some_today(edit rng)
  shared_day = Weekday.all[rng.below(7)]
  var plan = Plan {
    today,
    crews: List.filled_by(rng.below(6), i => some_crew(edit rng, "c{i}", today, shared_day)),
    programs: List.filled_by(rng.between(1, 4), i => {
      Program { name: "p{i}", priority: some_priority(edit rng) }
    }),
    tasks: [],
  }

  for _ in 0..rng.between(0, max_tasks) { plan.tasks.push(some_task(edit rng, plan)) }
  rng.shuffle(edit plan.tasks)
  rng.shuffle(edit plan.crews)
  rng.shuffle(edit plan.programs)
  plan
}

fn some_priority(edit rng: Rng) -> Int {
  rng.between(1, if rng.chance(0.2) { 1_000 } else { 5 })
}

// Changes of any kind, which may name started or dropped work, or take crews away.
pub fn some_changes(edit rng: Rng, plan: Plan) -> List<Change> {
  var picked = List<Change>()
  for _ in 0..rng.below(6) {
    match rng.below(5) {
      0 => if rng.choice(plan.crews) is some(crew) {
        extra = Flat(some_extra(edit rng, plan.today, may_leave: true))
        picked.push(:crews(MoreCrews { crew: crew.name, extra }))
      }
      1 => if rng.choice(plan.tasks) is some(task) {
        picked.push(:permit(NewPermit { task: task.name, date: near(edit rng, plan.today) }))
      }
      2 => if rng.choice(plan.tasks) is some(task) {
        picked.push(:duration(NewDuration { task: task.name, days: some_days(edit rng) }))
      }
      3 => if rng.choice(plan.tasks) is some(task) {
        picked.push(:drop(DroppedTask { task: task.name }))
      }
      else => if rng.choice(plan.programs) is some(program) {
        priority = some_priority(edit rng)
        picked.push(:priority(NewPriority { program: program.name, priority }))
      }
    }
  }

  picked
}

// Drops any share of the waiting tasks, in any order.
pub fn some_drops(edit rng: Rng, plan: Plan) -> List<Change> {
  waiting = plan.tasks.filter(task => task.started is none)
  rng.sample(waiting, rng.between(0, waiting.size))
    .map(task => { Change.drop(DroppedTask { task: task.name }) })
}

// Reports on a few tasks, mostly those that were to be at work in the days up to `today`. Their
// fields go together, but their dates may be impossible.
pub fn some_reports(edit rng: Rng, plan: Plan, rows: [TaskDates], today: Date) -> List<Report> {
  var picked = List<Report>()
  for id, task in plan.tasks {
    row = rows[id]
    last = row.work.last()?.through else row.start
    is_current = row.start < today and last >= plan.today
    is_awaited = plan.tasks.any(other => other.after.has(task.name))
    if not rng.chance(if not is_current { 0.01 } else if is_awaited { 0.5 } else { 0.15 }) {
      continue
    }

    var report = Report { task: task.name }
    if rng.chance(if task.started is none { 0.3 } else { 0.03 }) {
      picked.push(Report { ..report, waiting: true })
      continue
    }

    if task.days > 0 and rng.chance(0.5) {
      report.left = rng.between(1, 6)
    } else if task.days > 0 and rng.chance(0.7) {
      report.finished =
        days_after(row.start, rng.below(max(time.days_between(row.start, today), 1)))
    }

    if (report.left is none and report.finished is none) or rng.chance(0.2) {
      report.started = days_after(row.start, if rng.chance(0.5) { 0 } else { rng.between(-3, 3) })
    }

    picked.push(report)
  }

  rng.shuffle(edit picked)
  picked
}
