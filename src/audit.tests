// Checks what a client is told against the spec's words, using only names and dates. It calls none
// of the code that it judges, so it covers the translation to and from the proved core.
import time { Date }
import ./links { Explanation, Link }
import ./plan { Name, Plan, Span, Task }
import ./report { TaskDates }

pub data Audit { plan: Plan, dates: List<TaskDates> }

fn days_of(spans: [Span]) -> List<Date> { spans.flat_map(span => span.from.through(span.through)) }
fn day_after(date: Date) -> Date { date.plus_days(1) else panic("it's not the year 9999") }

fn Audit.task(self, name: Name) -> Task {
  @plan.tasks.first_where(task => task.name == name) else panic("no such task")
}

fn Audit.row(self, name: Name) -> TaskDates {
  @dates.first_where(row => row.name == name) else panic("the task has no dates")
}

// The first morning on which a task is done.
fn Audit.done(self, name: Name) -> Date {
  row = @row(name)
  if row.work.last() is some(span) { day_after(span.through) } else { row.start }
}

fn Audit.on_duty(self, name: Name, date: Date) -> Int {
  crew = @plan.crews.first_where(each => each.name == name) else panic("no such crew")
  weekday = ["mon", "tue", "wed", "thu", "fri", "sat", "sun"][date.weekday() - 1]
  if not crew.weekdays.any(each => each.name == weekday) or days_of(crew.closed).has(date) {
    return 0
  }

  extras = crew.extra.filter(extra => (extra.from else date) <= date <= (extra.through else date))
  max(crew.count + extras.sum(extra => extra.count), 0)
}

fn Audit.holders(self, crew: Name, date: Date) -> List<Name> {
  @plan.tasks
    .filter(task => task.crews.has(crew) and days_of(@row(task.name).work).has(date))
    .map(task => task.name)
}

fn Audit.in_use(self, crew: Name, date: Date) -> Int {
  @holders(crew, date).sum(holder => Int(@task(holder).crews.get(crew) else 0))
}

pub fn Audit.check_schedule(self) {
  expect @dates.size == @plan.tasks.size
  for task in @plan.tasks {
    row = @row(task.name)
    days = days_of(row.work)
    expect days.size == task.days and (days.first() else row.start) == row.start
    expect task.after.all(before => @done(before) <= row.start)
    expect row.start >= (task.permit else row.start)
    expect if task.started is some(date) { row.start == date } else { row.start >= @plan.today }
    for crew, _ in task.crews {
      for date in days { expect @in_use(crew, date) <= @on_duty(crew, date) }
    }
  }
}

pub fn Audit.check_explanation(self, name: Name, explanation: Explanation) {
  expect explanation.start == @row(name).start

  var current = copy name
  for link in explanation.links {
    expect link.task == current
    current = @check_link(link)
  }

  origin = explanation.origin
  expect origin.task == current
  expect origin.date == match origin.kind {
    :today => @plan.today
    :permit => @task(current).permit else panic("it has no permit")
    :started => @task(current).started else panic("it hasn't started")
  }
}

// Returns the task that the next link has to be about.
fn Audit.check_link(self, link: Link) -> Name {
  task = @task(link.task)
  match link.reason.value {
    :prerequisite(wait) => {
      expect task.after.has(wait.prerequisite) and @done(wait.prerequisite) == wait.date
      expect task.after.all(before => @done(before) <= wait.date)
      wait.prerequisite
    }
    :calendar_gap(gap) => {
      expect task.crews.get(gap.crew) == gap.needed and not gap.days.is_empty()
      for date in days_of(gap.days) {
        expect @on_duty(gap.crew, date) < gap.needed and date < @done(task.name)
      }

      task.name
    }
    :crew_shortage(short) => {
      expect task.crews.get(short.crew) == short.needed and short.date < @row(task.name).start
      expect short.holders == @holders(short.crew, short.date) and short.holders.has(short.next)
      expect short.on_duty == @on_duty(short.crew, short.date)
      expect short.in_use == @in_use(short.crew, short.date)
      expect short.in_use + short.needed > short.on_duty
      short.next
    }
  }
}
