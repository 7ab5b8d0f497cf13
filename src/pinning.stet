// Books the work that a plan says has started on its own days, and checks that they're possible.
import time { Date }
import ./meaning { has_same_progress, has_same_terms, lists, stands_for }
import ./plan { Name, Plan, Task }
import ./problem { Booking, Day, Problem }
import ./refusal { Refusal, refuse }
import ./schedule

// Fixes the days of each task that the plan says has started. `first` is the date of day 0.
pub fn pin(edit problem: Problem, plan: Plan, first: Date) fails Refusal {
  proved require has_same_terms(problem, plan, first)
  proved require every task in problem.tasks { task.started is none }
  claim if succeeds { stands_for(problem, plan, first) }

  for id, task in plan.tasks {
    invariant every done in 0..id {
      has_same_progress(problem, problem.tasks[done], plan.tasks[done], first)
    }

    if task.started is some(date) {
      if date > plan.today {
        refuse(:bad_plan, "{task.name} can't have started after today")
      }

      start = time.days_between(first, date)
      booking = if task.work is some(spans) {
        listed_booking(task, spans, start, first, problem.horizon)
      } else {
        problem.booking_from(problem.tasks[id], start) else refuse_too_few_days(task.name)
      }

      if booking.start != start {
        refuse(:bad_plan, "{date} isn't a working day of {task.name}")
      }

      problem.tasks[id].started = booking
    } else if task.work is not none {
      refuse(:bad_plan, "{task.name} lists its work, but hasn't started")
    }
  }

  check_order(problem, plan)
  check_crews(problem, plan, first)
}

pub fn refuse_too_few_days(task: Name) -> never fails Refusal {
  refuse(:no_room, "the calendar has too few days to finish {task}")
}

pub fn listed_booking(
  task: Task,
  spans: [plan.Span],
  start: Day,
  first: Date,
  horizon: Day,
) -> Booking {
  claim if succeeds { lists(spans, result.days, first) }
  claim if succeeds {
    every day in result.days { day < horizon }
  }

  var days = List<Day>(), end = start
  for span in spans {
    from = time.days_between(first, span.from)
    if from < end {
      refuse(:bad_plan, "the work of {task.name} isn't in order from its start")
    }

    end = time.days_between(first, span.through) + 1
    if end > horizon {
      refuse(:no_room, "the work of {task.name} goes on for too long")
    }

    for day in from..end { days.push(day) }
  }

  if days.size != task.days {
    refuse(:bad_plan, "{task.name} takes {task.days} days, but its work lists {days.size}")
  }

  Booking { start: days.first() else start, end, days }
}

fn check_order(problem: Problem, plan: Plan) {
  for id, task in problem.tasks {
    booking = task.started else continue
    name = plan.tasks[id].name
    if booking.start < task.permit { refuse(:bad_plan, "{name} started before its permit") }
    for before in task.after {
      if problem.tasks[before].started is some(earlier) and earlier.end <= booking.start {
        continue
      }

      refuse(:bad_plan, "{name} started before {plan.tasks[before].name} was done")
    }
  }
}

fn check_crews(problem: Problem, plan: Plan, first: Date) {
  bookings = problem.tasks.map(task => task.started else Booking { start: 0, end: 0, days: [] })
  for id, crew in plan.crews {
    day = schedule.overbooked_day(problem, bookings, id) else continue
    date = first.plus_days(day) else panic("the horizon is a date")
    refuse(:started, "work that has started needs more {crew.name} than there are on {date}")
  }
}
