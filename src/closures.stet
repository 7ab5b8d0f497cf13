// Started work that a new calendar leaves without its crews loses those days, and makes them up at
// its end. `problem` always has the terms of `plan`, and `first` is the date of its day 0.
import time { Date }
import ./calendar { on_duty }
import ./dates { joined, spans_of }
import ./meaning { day_of, has_same_terms, lists, lists_by_date }
import ./pinning { refuse_too_few_days }
import ./plan { Plan, Span, Task, covers, needed, same_days }
import ./problem { Booking, Day, Problem, TaskId }
import ./refusal { Refusal }

spec fn is_closed(plan: Plan, task: Task, day: Int) -> Bool {
  any crew in plan.crews { on_duty(crew, day) < needed(task, crew.name) }
}

// Whether the task's days went from `was` to `now` by nothing but closures. Each day that it lost
// is from today on and lacks its crews, and each that it gained comes after all that it had.
pub spec fn follows_closures(plan: Plan, task: Task, was: [Span], now: [Span]) -> Bool {
  every day: Int {
    if covers(was, day) and not covers(now, day) {
      day >= plan.today.day_number() and is_closed(plan, task, day)
    }
  }
    and every day: Int {
      if covers(now, day) and not covers(was, day) {
        day >= plan.today.day_number()
          and every had: Int { not covers(was, had) or had < day }
          and any lost: Int { covers(was, lost) and not covers(now, lost) }
      }
    }
}

// Whether two plans differ only in their lists of work, and those only by closures.
pub spec fn only_makes_up(given: Plan, made_up: Plan) -> Bool {
  identical(made_up, Plan { ..given, tasks: made_up.tasks })
    and made_up.tasks.size == given.tasks.size
    and every id, task in given.tasks { is_made_up(given, task, made_up.tasks[id]) }
}

spec fn is_made_up(plan: Plan, task: Task, kept: Task) -> Bool {
  identical(kept, Task { ..task, work: kept.work }) and keeps_or_makes_up(plan, task, kept.work)
}

spec fn keeps_or_makes_up(plan: Plan, task: Task, work: List<Span>?) -> Bool {
  if task.work is some(was) { work is some(now) and follows_closures(plan, task, was, now) }
}

// Each task that lists the days that it had in `saved` gets those that the plan's calendars leave
// it.
pub fn make_up(edit plan: Plan, problem: Problem, first: Date, saved: Plan) fails Refusal {
  proved require has_same_terms(problem, plan, first)
  claim if succeeds { only_makes_up(old plan, plan) }

  ids = saved.task_ids()
  var work = List<List<Span>?>()
  for id, task in plan.tasks {
    invariant work.size == id
    invariant every done in 0..id { keeps_or_makes_up(plan, plan.tasks[done], work[done]) }

    if ids.get(task.name) is some(at) and lists_saved_days(task, saved.tasks[at]) {
      spans = work_after_closures(plan, problem, first, id, saved.tasks[at])
      work.push(spans)
    } else {
      work.push(task.work)
    }
  }

  for id, spans in work { plan.tasks[id].work = spans }
}

fn lists_saved_days(task: Task, was: Task) -> Bool {
  claim if result {
    task.work is some(given) and was.work is some(had) and same_days(given, had)
  }

  has_same_start_and_length(was, task) and task.work is some(spans) and was.work == joined(spans)
}

pub fn has_same_start_and_length(was: Task, task: Task) -> Bool {
  was.started is not none and task.started == was.started and task.days == was.days
}

// The work of the task at this position, which was saved as `was`.
pub fn work_after_closures(
  plan: Plan,
  problem: Problem,
  first: Date,
  id: TaskId,
  was: Task,
) -> List<Span>? fails Refusal {
  proved require has_same_terms(problem, plan, first) and id < plan.tasks.size
  proved require was.started is not none
  claim if succeeds {
    match was.work {
      some(had) => result is some(now) and follows_closures(plan, plan.tasks[id], had, now)
      none => result is none
    }
  }

  spans = try was.work
  if spans.all(span => span.through < plan.today) { return spans }
  start = time.days_between(first, try was.started)
  booking = pinning.listed_booking(was, spans, start, first, problem.horizon)
  task = problem.tasks[id]
  lost = booking.days.filter(day => problem.calendar_gap(task, day) is not none)
  first_lost = lost.first() else return spans

  // It can't lose its start, a day that has gone, or a day that only a correction to its crews
  // rules out. Its days then stay as they were, which `pin` refuses.
  if first_lost == start or first_lost < problem.today { return spans }
  if not lost.all(day => lacks_crews(plan, problem, was, day)) { return spans }

  added = problem.open_days(task, booking.end, lost.size) else refuse_too_few_days(was.name)
  days = booking.days.filter(day => problem.calendar_gap(task, day) is none) + added
  now = spans_of(first, days)
  prove every day in lost { day >= first_lost }
  prove every day in booking.days { problem.is_open(task, day) == not lost.has(day) }
  prove every day in booking.days { days.has(day) == not lost.has(day) }
  prove every day in days { booking.days.has(day) or day >= booking.end }
  prove every day in lost { day < problem.horizon and not problem.is_open(task, day) }
  prove every day in lost { is_closed(plan, plan.tasks[id], first.day_number() + day) }
  prove booking.days.has(first_lost) and not days.has(first_lost)
  proof follows_closures_by_date(plan, plan.tasks[id], first, spans, booking, now, days, first_lost)
  now
}

// What holds of a problem's days holds of the dates that list them.
proof fn follows_closures_by_date(
  plan: Plan,
  task: Task,
  first: Date,
  was: [Span],
  booking: Booking,
  now: [Span],
  days: [Day],
  lost: Day,
) {
  require lists(was, booking.days, first), lists(now, days, first)
  require booking.days.has(lost), not days.has(lost), lost >= day_of(first, plan.today)
  require every day in booking.days {
    days.has(day) or (day >= lost and is_closed(plan, task, first.day_number() + day))
  }

  require every day in days { booking.days.has(day) or day >= booking.end }
  claim follows_closures(plan, task, was, now)

  origin = first.day_number()
  prove every day: Int {
    covers(was, day) == booking.days.any(each => each == day - origin)
  } by {
    lists_by_date(was, booking.days, first, day)
  }

  prove every day: Int { covers(now, day) == days.any(each => each == day - origin) }

  prove covers(was, origin + lost) and not covers(now, origin + lost)

  prove every day: Int {
    if covers(was, day) { day < origin + booking.end }
  }
}

fn lacks_crews(plan: Plan, problem: Problem, task: Task, day: Day) -> Bool {
  task.crews.any((name, count) => {
    plan.crews.find_where(crew => crew.name == name) is not some(id)
      or problem.on_duty[id][day] < count
  })
}
