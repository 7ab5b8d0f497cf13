// Checks reports against the saved plan, and works out the days that they give their tasks.
import json
import time { Date }
import ./dates { count_days, spans_before, spans_of }
import ./meaning
import ./pinning { refuse_too_few_days }
import ./plan { Name, Plan, Task, WorkingDays, covers }
import ./problem { Day, Problem, TaskId }
import ./refusal { Refusal, refuse }
import ./report { Report }
import ./resolve { first_date, horizon, max_working_days }
import ./scenario { Scenario }
import ./started { keeps_past_days }

// The saved plan on a later day, with each reported task's real start and days. Nothing has checked
// yet that they fit with other work.
pub fn apply(saved: Scenario, today: Date, reports: [Report?]) -> Plan fails Refusal {
  require reports.size == saved.plan.tasks.size, today >= saved.plan.today
  claim if succeeds {
    result.today == today and result.tasks.size == saved.plan.tasks.size
  }

  claim if succeeds {
    every id, was in saved.plan.tasks { result.tasks[id].name == was.name }
  }

  // **Reports.** One changes only its own task, and never that task's past.
  claim if succeeds {
    every id, was in saved.plan.tasks {
      if reports[id] is none {
        identical(result.tasks[id], was)
      } else {
        was.started is none or keeps_past_days(was, result.tasks[id], saved.plan.today)
      }
    }
  }

  // The starts come first, since the calendars have to reach back to the earliest.
  var plan = Plan { ..saved.plan.value, today }
  for id, report in reports {
    if report is some(given) { plan.tasks[id].started = real_start(given, saved, id, today) }
  }

  availability = Availability { problem: resolve.terms(plan), first: first_date(plan) }
  var total = 0
  for id, task in plan.tasks {
    if reports[id] is none or task.started is none { total += task.days }
  }

  for id, report in reports {
    given = report else continue
    start = plan.tasks[id].started else continue
    task = availability.as_reported(id, saved.plan.tasks[id], given, start, saved.plan.today)
    total += task.days
    if total > max_working_days {
      refuse(:bad_plan, "{task.name} would take the plan over {max_working_days} working days")
    }

    plan.tasks[id] = task
  }

  plan
}

// Returns none if the task is waiting.
fn real_start(report: Report, saved: Scenario, id: TaskId, today: Date) -> Date? fails Refusal {
  claim if succeeds and saved.plan.tasks[id].started is some(date) { result == date }

  was = saved.plan.tasks[id]
  check_fields(report, was)
  start: Date? = if report.waiting {
    none
  } else {
    report.started else saved.date(saved.schedule.bookings[id].start)
  }

  if start is some(date) { check_dates(report, date, today) }
  if was.started is some(date) and start != date {
    refuse(:started, "{was.name} started on {date}")
  }

  if start is some(date) and time.days_between(date, today) >= horizon {
    refuse(:bad_plan, "{was.name} would have begun more than 30 years ago")
  }

  start
}

fn check_fields(report: Report, task: Task) fails Refusal {
  Report { task: name, waiting, started: start, finished, left } = report
  has_end = finished is not none or left is not none
  has_work = has_end or start is not none
  if not waiting and not has_work { refuse(:bad_call, "the report on {name} says nothing") }
  if waiting and has_work {
    refuse(:bad_call, "{name} can't be waiting if it has started")
  }

  if finished is not none and left is not none {
    refuse(:bad_call, "{name} can't have days left if it has finished")
  }

  if has_end and task.days == 0 {
    refuse(:bad_call, "{name} is a milestone, so it has no days")
  }

  if left is some(days) and days < 1 { refuse(:bad_call, "{name} must have at least 1 day left") }
}

fn check_dates(report: Report, start: Date, today: Date) fails Refusal {
  name = report.task
  if start >= today {
    refuse(:bad_call, "the start of {name}, {start}, isn't before {today}")
  }

  last = report.finished else return
  if last >= today {
    refuse(:bad_call, "the finish of {name}, {last}, isn't before {today}")
  }

  if last < start {
    refuse(:bad_call, "{name} can't have finished before its start, {start}")
  }
}

// The days that have each task's crews, in the plan on its new date. `first` is the date of day 0.
type Availability { problem: Problem, first: Date }

fn Availability.day(self, date: Date) -> Day { time.days_between(@first, date) }

fn Availability.is_open(self, id: TaskId, day: Day) -> Bool {
  @problem.calendar_gap(@problem.tasks[id], day) is none
}

fn Availability.count_open(self, id: TaskId, from: Day, until: Day) -> Size {
  var count = 0
  for day in from..until {
    if @is_open(id, day) { count += 1 }
  }

  count
}

fn Availability.check_open(self, id: TaskId, name: Name, date: Date) fails Refusal {
  if not @is_open(id, @day(date)) { refuse(:bad_plan, "{date} isn't a working day of {name}") }
}

// A task keeps its days before the saved date. From there, or from its start if it had been
// waiting, it follows the calendar.
fn Availability.as_reported(
  self,
  id: TaskId,
  was: Task,
  report: Report,
  start: Date,
  saved_today: Date,
) -> Task fails Refusal {
  claim if succeeds { result.started == start }
  claim if succeeds and was.started == start and was.work is not none {
    keeps_past_days(was, result, saved_today)
  }

  kept = spans_before(was.work else [], saved_today)
  from = if was.started is none { start } else { saved_today }
  if report.finished is some(last) and kept.last()?.through != last {
    if kept.any(span => span.through > last) { refuse_past(was.name, saved_today) }
    @check_open(id, was.name, last)
    if last < from { refuse_past(was.name, saved_today) }
  }

  @check_open(id, was.name, start)
  worked = count_days(kept)
  total = match (report.finished, report.left) {
    (some(last), _) => worked + @count_open(id, @day(from), @day(last) + 1)
    (none, some(left)) => left.checked_add(worked + @count_open(id, @day(from), @problem.today))
      else refuse_length(was.name)
    (none, none) => Int(was.days)
  }

  days = WorkingDays.of(total) else refuse_length(was.name)
  rest = @problem.open_days(@problem.tasks[id], @day(from), days - worked)
    else refuse_too_few_days(was.name)
  later = spans_of(@first, rest)
  prove every day: Int {
    if covers(later, day) { day >= from.day_number() }
  } by {
    meaning.lists_by_date(later, rest, @first, day)
  }

  prove every day: Int {
    covers(kept + later, day) == (covers(kept, day) or covers(later, day))
  }

  Task { ..was, days, started: start, work: kept + later }
}

fn refuse_past(name: Name, saved_today: Date) -> never fails Refusal {
  refuse(:started, "{name} has started, so its days before {saved_today} can't change")
}

fn refuse_length(name: Name) -> never fails Refusal {
  refuse(:bad_call, "{name} would take more days than a task can")
}
