// Checks what a client is told against the spec's words, using only names and dates. The checks
// call none of the code that they judge, so they cover the translation to and from the proved core.
import time { Date }
import ./links { Explanation, Link }
import ./model { days_of, has_day }
import ./plan { Name, Plan, Task }
import ./random_plans { days_after }
import ./scenario { Scenario }
import ./views { Goal, Summary, TaskDates }

pub data Audit { plan: Plan, dates: List<TaskDates> }

// What a client would be shown of a scenario.
pub fn audit_of(found: Scenario) -> Audit {
  Audit { plan: found.plan, dates: views.task_dates(found) }
}

fn Audit.task(self, name: Name) -> Task { model.task_named(@plan, name) }

pub fn Audit.row(self, name: Name) -> TaskDates {
  @dates.first_where(row => row.name == name) else panic("the task has no dates")
}

// The first morning on which a task is done.
fn Audit.done(self, name: Name) -> Date {
  row = @row(name)
  if row.work.last() is some(span) { days_after(span.through, 1) } else { row.start }
}

fn Audit.on_duty(self, crew: Name, date: Date) -> Int { model.on_duty(@plan, crew, date) }

fn Audit.holders(self, crew: Name, date: Date) -> List<Name> {
  @plan.tasks
    .filter(task => task.crews.has(crew) and has_day(@row(task.name).work, date))
    .map(task => task.name)
}

fn Audit.in_use(self, crew: Name, date: Date) -> Int {
  @holders(crew, date).sum(holder => Int(@task(holder).crews.get(crew) else 0))
}

pub fn Audit.check_schedule(self) {
  expect @dates.size == @plan.tasks.size
  for task in @plan.tasks {
    row = @row(task.name)
    days = days_of(row.work)
    expect days.size == task.days and (days.first() else row.start) == row.start
    expect days == model.work_days(@plan, task, row.start)
    for i in 1..row.work.size {
      expect days_after(row.work[i - 1].through, 1) < row.work[i].from
    }

    expect task.after.all(before => @done(before) <= row.start)
    expect row.start >= (task.permit else row.start)
    expect if task.started is some(date) { row.start == date } else { row.start >= @plan.today }
    for crew, _ in task.crews {
      for date in days { expect @in_use(crew, date) <= @on_duty(crew, date) }
    }
  }
}

// Whatever had started has the same start, and the same days before the earlier plan's date.
pub fn Audit.check_past(self, before: Audit) {
  today = before.plan.today
  for row in before.dates {
    if row.start >= today { continue }
    now = @row(row.name)
    expect now.start == row.start
    expect days_of(now.work).filter(date => date < today)
      == days_of(row.work).filter(date => date < today)
  }
}

// `baseline` is the saved plan, if this is a trial.
pub fn Audit.check_summary(self, summary: Summary, baseline: Audit? = none) {
  direct = if baseline is some(saved) { direct_from(@plan, saved) } else { none }
  expect summary.programs
    == with_shifts(@programs(), baseline?.programs() else [], direct?.programs() else [])
  expect summary.milestones
    == with_shifts(@milestones(), baseline?.milestones() else [], direct?.milestones() else [])
  expect summary.cost == @plan.programs.sum(program => {
    end = @end_of(program.name) else return 0
    ahead = @plan.tasks.filter(task => {
      task.program == program.name and task.days == 0 and task.started is none
    })

    goals = ahead.map(task => @done(task.name)) + [end]
    wait = goals.sum(date => max(time.days_between(@plan.today, date), 0))
    program.priority * wait * 100 / goals.size
  })
}

fn Audit.end_of(self, program: Name) -> Date? {
  @plan.tasks.filter(task => task.program == program).map(task => @done(task.name)).max()
}

fn Audit.programs(self) -> List<Goal> {
  @plan.programs.filter_map(program => Goal { name: program.name, date: try @end_of(program.name) })
}

fn Audit.milestones(self) -> List<Goal> {
  @plan.tasks
    .filter(task => task.days == 0)
    .map(task => Goal { name: task.name, date: @done(task.name) })
}

fn with_shifts(goals: [Goal], before: [Goal], direct: [Goal]) -> List<Goal> {
  goals.map(goal => {
    was = before.first_where(each => each.name == goal.name) else return goal
    in_order = direct.first_where(each => each.name == goal.name)
    Goal {
      ..goal,
      shift: goal.date.day_number() - was.date.day_number(),
      direct: in_order.map(each => each.date.day_number() - was.date.day_number()),
    }
  })
}

// The direct schedule that a changed plan has to get, if it has one.
pub fn direct_from(plan: Plan, saved: Audit) -> Audit? {
  slots = try model.direct(plan, saved.dates)
  dates = plan.tasks.map(task => {
    slot = slots.get(task.name) else panic("every task has a slot")
    TaskDates { name: task.name, start: slot.start, work: model.spans_of(slot.days) }
  })

  Audit { plan, dates }
}

pub fn Audit.check_explanation(self, name: Name, explanation: Explanation) {
  expect explanation.start == @row(name).start

  var current = copy name, gaps = List<Date>()
  for link in explanation.links {
    expect link.task == current
    next = @check_link(link)
    match link.reason.value {
      :calendar_gap(gap) => gaps.append(days_of(gap.days))
      :prerequisite(wait) => @check_idle_days(current, wait.date, replace(edit gaps, []))
      :crew_shortage(short) => {
        @check_idle_days(current, days_after(short.date, 1), replace(edit gaps, []))
      }
    }

    current = next
  }

  origin = explanation.origin
  expect origin.task == current
  expect origin.date == match origin.kind {
    :today => @plan.today
    :permit => @task(current).permit else panic("it has no permit")
    :started => @task(current).started else panic("it hasn't started")
  }

  expect (origin.kind is :started) == (@task(current).started is not none)
  if origin.kind is :started {
    @check_lost_days(current, gaps)
  } else {
    @check_idle_days(current, origin.date, gaps)
  }
}

// Started work may skip any day, but just those that lack its crews are named as gaps.
fn Audit.check_lost_days(self, name: Name, gaps: [Date]) {
  row = @row(name)
  days = row.start.through(row.work.last()?.through else row.start)
  expect gaps.sorted() == days.filter(date => not model.has_crews(@plan, @task(name), date))
}

// Once a task is free to start, each day until it's done is either worked or named as a gap.
fn Audit.check_idle_days(self, name: Name, released: Date, gaps: [Date]) {
  task = @task(name)
  expect max(@plan.today, task.permit else released) <= released <= @row(name).start
  expect task.after.all(before => @done(before) <= released)
  expect (gaps + days_of(@row(name).work)).sorted() + [@done(name)] == released.through(@done(name))
}

// Returns the task that the next link has to be about.
fn Audit.check_link(self, link: Link) -> Name {
  task = @task(link.task)
  match link.reason.value {
    :prerequisite(wait) => {
      expect task.after.has(wait.prerequisite) and @done(wait.prerequisite) == wait.date
      expect task.after.all(before => @done(before) <= wait.date)
      wait.prerequisite
    }
    :calendar_gap(gap) => {
      expect task.crews.get(gap.crew) == gap.needed and not gap.days.is_empty()
      for date in days_of(gap.days) {
        expect @on_duty(gap.crew, date) < gap.needed and date < @done(task.name)
      }

      task.name
    }
    :crew_shortage(short) => {
      expect task.crews.get(short.crew) == short.needed and short.date < @row(task.name).start
      expect short.holders == @holders(short.crew, short.date) and short.holders.has(short.next)
      expect short.on_duty == @on_duty(short.crew, short.date)
      expect short.in_use == @in_use(short.crew, short.date)
      expect short.in_use + short.needed > short.on_duty
      short.next
    }
  }
}
