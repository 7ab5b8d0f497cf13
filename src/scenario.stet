// A plan together with a schedule for it.
import time { Date }
import ./plan { Plan }
import ./problem { Booking, Day, Problem }
import ./refusal { Refusal, refuse }
import ./resolve { first_date, resolve }
import ./schedule { Schedule }

pub type Scenario {
  pub readonly plan: Frozen<Plan>,
  pub readonly schedule: Frozen<Schedule>,
  first: Date,
}

// `starts` has to come from the search, or from an earlier scenario of this plan.
pub fn checked(plan: Frozen<Plan>, problem: Frozen<Problem>, starts: [Day]) -> Scenario {
  var bookings = List<Booking>()
  for id, task in problem.tasks {
    bookings.push(problem.booking_from(task, starts[id]) else panic("a task runs past the horizon"))
  }

  passed = schedule.check(problem, bookings) else panic("the proposed dates break a rule")
  Scenario { plan, schedule: Frozen.of(passed), first: first_date(plan) }
}

// Writes the days of started work into the plan, so that no later change to a calendar moves them.
pub fn Scenario.with_work_listed(self) -> Scenario {
  var listed = copy @plan.value
  for id, edit task in listed.tasks {
    if task.started is not none { task.work = @spans(@schedule.bookings[id].days) }
  }

  Scenario { ..self, plan: Frozen.of(listed) }
}

// Rebuilds a scenario from its plan and its `start_dates`.
pub fn restore(plan: Frozen<Plan>, starts: [Date]) -> Scenario {
  with_start_dates(plan, starts) catch _ { panic("a scenario's plan has been accepted before") }
}

fn with_start_dates(plan: Frozen<Plan>, starts: [Date]) -> Scenario fails Refusal {
  first = first_date(plan)
  checked(plan, Frozen.of(resolve(plan)), starts.map(date => Day(time.days_between(first, date))))
}

// The same schedule on a later day. Whatever was to start before then has started.
pub fn Scenario.advanced(self, today: Date) -> Scenario fails Refusal {
  if today < @plan.today { refuse(:bad_call, "the plan is already at {@plan.today}") }
  var later = Plan { ..@plan.value, today }
  starts = @start_dates()
  for id, edit task in later.tasks {
    if starts[id] < today { task.started = starts[id] }
  }

  with_start_dates(Frozen.of(later), starts).with_work_listed()
}

pub fn Scenario.start_dates(self) -> List<Date> {
  @schedule.bookings.map(booking => @date(booking.start))
}

pub fn Scenario.date(self, day: Day) -> Date {
  @first.plus_days(day) else panic("resolve has checked that the horizon is a date")
}

// Joins days, which have to be in order, into runs of consecutive dates.
pub fn Scenario.spans(self, days: [Day]) -> List<plan.Span> {
  var spans = List<plan.Span>(), run_start = 0
  for at, day in days {
    if days.get(at + 1) == day + 1 { continue }
    spans.push(plan.Span { from: @date(days[run_start]), through: @date(day) })
    run_start = at + 1
  }

  spans
}
