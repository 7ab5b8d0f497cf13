// A plan together with a schedule for it.
import time { Date }
import ./dates { date_of, spans_of }
import ./meaning { stands_for }
import ./plan { Plan, Span, Task, covers, same_days }
import ./problem { Booking, Day, Problem, TaskId }
import ./refusal { Refusal }
import ./resolve { first_date, resolve }
import ./schedule { Schedule }

pub type Scenario {
  pub readonly plan: Frozen<Plan>,
  pub readonly schedule: Frozen<Schedule>,
  pub readonly first: Date,  // the date of day 0
}
  // The schedule was checked against this very plan.
  claim stands_for(@schedule.problem, @plan, @first)

  // The plan lists the days of its started work, so no later change to a calendar can move them.
  claim @plan.lists_started_work()

// When the task at this position in the plan starts, ends and works, by `Date.day_number`.
pub spec fn Scenario.start(self, id: Int) -> Int {
  @first.day_number() + (@schedule.bookings.get(id)?.start else 0)
}

pub spec fn Scenario.end(self, id: Int) -> Int {
  @first.day_number() + (@schedule.bookings.get(id)?.end else 0)
}

pub spec fn Scenario.works_on(self, id: Int, day: Int) -> Bool {
  @schedule.bookings.get(id) is some(booking) and booking.works_on(day - @first.day_number())
}

pub spec fn Scenario.is_work_of(self, id: Int, spans: [Span]) -> Bool {
  every day: Int { covers(spans, day) == @works_on(id, day) }
}

// All of a scenario but its schedule.
pub type Resolved {
  pub readonly plan: Frozen<Plan>,
  pub readonly problem: Frozen<Problem>,
  first: Date,
}
  claim stands_for(@problem, @plan, @first) and @plan.lists_started_work()

// `problem` has to be what `resolve` made of the plan.
pub fn Resolved.new(plan: Frozen<Plan>, problem: Frozen<Problem>) -> Resolved {
  proved require stands_for(problem, plan, first_date(plan))
  claim only_lists_work(plan, result.plan)

  first = first_date(plan)
  Resolved { plan: Frozen.of(with_work_listed(plan, problem, first)), problem, first }
}

// `starts` has to come from the search.
pub fn Resolved.scheduled(self, starts: [Day]) -> Scenario {
  claim identical(result.plan, @plan)

  Scenario { plan: @plan, schedule: checked_schedule(@problem, starts), first: @first }
}

pub fn Scenario.resolved(self) -> Resolved {
  Resolved { plan: @plan, problem: @schedule.problem, first: @first }
}

// The same plan with another of the search's schedules.
pub fn Scenario.rescheduled(self, starts: [Day]) -> Scenario {
  Scenario { ..self, schedule: checked_schedule(@schedule.problem, starts) }
}

fn checked_schedule(problem: Frozen<Problem>, starts: [Day]) -> Frozen<Schedule> {
  claim result.problem == problem

  var bookings = List<Booking>()
  for id, task in problem.tasks {
    bookings.push(problem.booking_from(task, starts[id]) else panic("a task runs past the horizon"))
  }

  Frozen.of(schedule.check(problem, bookings) else panic("the proposed dates break a rule"))
}

// Whether two plans differ only in their lists of work, and every list that `given` has keeps its
// days.
pub spec fn only_lists_work(given: Plan, listed: Plan) -> Bool {
  identical(listed, Plan { ..given, tasks: listed.tasks })
    and listed.tasks.size == given.tasks.size
    and every id, task in given.tasks {
      identical(listed.tasks[id], Task { ..task, work: listed.tasks[id].work })
        and if task.work is some(spans) {
          listed.tasks[id].work is some(kept) and same_days(spans, kept)
        }
    }
}

fn with_work_listed(plan: Plan, problem: Problem, first: Date) -> Plan {
  proved require stands_for(problem, plan, first)
  claim stands_for(problem, result, first) and result.lists_started_work()
  claim only_lists_work(plan, result)

  var tasks = List<Task>()
  for id, task in plan.tasks {
    work = problem.tasks[id].started.map(pinned => spans_of(first, pinned.days))
    prove if task.work is some(given) { work is some(kept) and same_days(given, kept) } by {
      if task.work is some(given)
          and work is some(kept)
          and problem.tasks[id].started is some(pinned) {
        prove every day: Int { covers(given, day) == covers(kept, day) } by {
          meaning.lists_by_date(given, pinned.days, first, day)
        }
      }
    }

    tasks.push(Task { ..task, work })
  }

  Plan { ..plan, tasks }
}

// Rebuilds a scenario from its plan and its `start_dates`.
pub fn restore(plan: Frozen<Plan>, starts: [Date]) -> Scenario {
  claim identical(result.plan, plan)

  with_start_dates(plan, starts) catch _ { panic("a scenario's plan has been accepted before") }
}

fn with_start_dates(plan: Frozen<Plan>, starts: [Date]) -> Scenario fails Refusal {
  require plan.lists_started_work()
  claim if succeeds { identical(result.plan, plan) }

  first = first_date(plan)
  problem = Frozen.of(resolve(plan))
  days = starts.map(date => Day(time.days_between(first, date)))
  Scenario { plan, schedule: checked_schedule(problem, days), first }
}

// The same schedule on a later day. Whatever was to start before then has started.
pub fn Scenario.advanced(self, today: Date) -> Scenario fails Refusal {
  require today >= @plan.today

  // **Advancing.** Just the work that it passes is marked as started, on the days that it had.
  claim if succeeds {
    identical(result.plan.value, Plan { ..@plan.value, today, tasks: result.plan.tasks })
      and result.plan.tasks.size == @plan.tasks.size
      and every id, task in result.plan.tasks { is_advanced(task, self, id, today) }
  }

  var tasks = List<Task>()
  for id in 0..@plan.tasks.size { tasks.push(@task_as_of(today, id)) }
  with_start_dates(Frozen.of(Plan { ..@plan.value, today, tasks }), @start_dates())
}

spec fn is_advanced(task: Task, before: Scenario, id: Int, today: Date) -> Bool {
  was = before.plan.tasks.get(id) else return false
  if before.start(id) >= today.day_number() { return identical(task, was) }
  identical(task, Task { ..was, started: task.started, work: task.work })
    and task.started is some(date)
    and date.day_number() == before.start(id)
    and task.work is some(spans)
    and before.is_work_of(id, spans)
}

fn Scenario.task_as_of(self, today: Date, id: TaskId) -> Task {
  claim is_advanced(result, self, id, today)

  start = @date(@schedule.bookings[id].start)
  if start >= today { return @plan.tasks[id] }
  Task { ..@plan.tasks[id], started: start, work: @work(id) }
}

// The days on which a task works.
pub fn Scenario.work(self, id: TaskId) -> List<Span> {
  claim @is_work_of(id, result)
  claim result.sum(span => span.length()) == @plan.tasks[id].days

  @spans(@schedule.bookings[id].days)
}

pub fn Scenario.cost(self) -> Int {
  @schedule.problem.cost(@schedule.bookings.map(booking => booking.end))
}

pub fn Scenario.start_dates(self) -> List<Date> {
  @schedule.bookings.map(booking => @date(booking.start))
}

pub fn Scenario.date(self, day: Day) -> Date { date_of(@first, day) }
pub fn Scenario.spans(self, days: [Day]) -> List<Span> { spans_of(@first, days) }
