// Traces a task backward through whatever determined its date.
import ./problem { Day, Need, Problem, Task, TaskId }
import ./schedule { Schedule, at_work, crews_used }

// On this day, the calendar has fewer crews than the task needs.
pub data Gap { day: Day, need: Need }

// On this day, other work left too few crews. The trace goes on with `next`, one of the holders.
pub data Shortage { day: Day, need: Need, in_use: Int, holders: List<TaskId>, next: TaskId }

// The last thing, apart from the calendar, that a task waited for.
pub type Cause = prerequisite(TaskId) | shortage(Shortage) | permit | today | started

// `cause` held the task until `released`. From then until its end, each day was either a gap or
// available for it to work. A task that has started was released on its first day.
pub data Step { task: TaskId, cause: Cause, released: Day, gaps: List<Gap> }

spec fn is_real_gap(problem: Problem, task: Task, gap: Gap) -> Bool {
  task.needs.has(gap.need) and problem.on_duty[gap.need.crew][gap.day] < gap.need.count
}

pub spec fn is_real_shortage(schedule: Schedule, id: TaskId, shortage: Shortage) -> Bool {
  Shortage { day, need, in_use, holders, next } = shortage
  tasks = schedule.problem.tasks
  tasks[id].needs.has(need)
    // The task was ready by then, and the calendar had the crews for it.
    and day >= schedule.problem.today
    and day >= tasks[id].permit
    and tasks[id].after.all(before => schedule.bookings[before].end <= day)
    and need.count <= schedule.problem.on_duty[need.crew][day]
    // But too many were at work, on exactly the tasks that are named.
    and in_use == at_work(tasks, schedule.bookings, need.crew, day)
    and in_use + need.count > schedule.problem.on_duty[need.crew][day]
    and holders.all(holder => holder < tasks.size)
    and holders.has(next)
    and every other in 0..tasks.size {
      holders.has(other) == (crews_used(tasks, schedule.bookings, other, need.crew, day) > 0)
    }
}

spec fn is_real_cause(schedule: Schedule, id: TaskId, cause: Cause, released: Day) -> Bool {
  task = schedule.problem.tasks[id]
  match cause {
    :prerequisite(before) => task.after.has(before) and schedule.bookings[before].end == released
    :shortage(shortage) => is_real_shortage(schedule, id, shortage) and shortage.day + 1 == released
    :permit => task.permit == released and released > schedule.problem.today
    :today => schedule.problem.today == released
    :started => task.started is some(pinned) and pinned.start == released
  }
}

pub spec fn is_real_step(schedule: Schedule, step: Step) -> Bool {
  task = schedule.problem.tasks.get(step.task) else return false
  booking = schedule.bookings[step.task]
  is_real_cause(schedule, step.task, step.cause, step.released)
    and step.gaps.all(gap => {
      step.released <= gap.day < booking.end and is_real_gap(schedule.problem, task, gap)
    })
    // The cause is the last thing that it waited for.
    and task.permit <= step.released <= booking.start
    and task.after.all(before => schedule.bookings[before].end <= step.released)
    and (step.cause is :started) == (task.started is not none)
    // From then until its end, just the days that lack its crews are named as gaps. It works on all
    // the others, unless it has started and its days are given.
    and every day in step.released..booking.end {
      step.gaps.any(gap => gap.day == day) != schedule.problem.is_open(task, day)
        and (step.cause is :started
          or step.gaps.any(gap => gap.day == day) != booking.works_on(day))
    }
}

spec fn leads_to(cause: Cause) -> TaskId? {
  match cause {
    :prerequisite(before) => before
    :shortage(shortage) => shortage.next
    :permit | :today | :started => none
  }
}

// Panics if a task on the way could have started sooner, which the search never leaves.
pub fn trace_back(schedule: Schedule, from: TaskId) -> List<Step> {
  require from < schedule.bookings.size

  // **Explanations.** Every link names a real prerequisite, calendar gap or crew shortage.
  claim every step in result { is_real_step(schedule, step) }

  // The steps form one chain, from the task that was asked about to a cause that isn't a task.
  claim result.size > 0 and result[0].task == from
  claim every i in 1..result.size { leads_to(result[i - 1].cause) == result[i].task }
  claim leads_to(result[result.size - 1].cause) is none

  var steps = List<Step>(), id = from
  loop {
    invariant every step in steps { is_real_step(schedule, step) }
    invariant every i in 1..steps.size { leads_to(steps[i - 1].cause) == steps[i].task }
    invariant if steps.last() is some(last) {
      steps[0].task == from and leads_to(last.cause) == id
    } else {
      id == from
    }

    step = step_of(schedule, id)
    steps.push(step)
    id = match step.cause {
      :prerequisite(before) => before
      :shortage(shortage) => shortage.next
      :permit | :today | :started => return steps
    }
  }
}

fn step_of(schedule: Schedule, id: TaskId) -> Step {
  require id < schedule.bookings.size
  claim result.task == id and is_real_step(schedule, result)

  problem = schedule.problem
  task = problem.tasks[id]
  booking = schedule.bookings[id]
  if task.started is not none {
    gaps = gaps_between(problem, task, booking.start, booking.end)
    return Step { task: id, cause: :started, released: booking.start, gaps }
  }

  (ready, ready_cause) = readiness(schedule, id)
  var released = booking.start
  while released > ready and problem.calendar_gap(task, released - 1) is not none {
    invariant ready <= released <= booking.start
    invariant every day in released..booking.start { not problem.is_open(task, day) }

    released -= 1
  }

  cause = if released == ready {
    ready_cause
  } else {
    :shortage(shortage_on(schedule, id, released - 1))
  }

  Step { task: id, cause, released, gaps: gaps_between(problem, task, released, booking.end) }
}

// The first day on which a task could have started if it needed no crews, and why. On a tie, a
// prerequisite says the most, since the trace can go on from it.
fn readiness(schedule: Schedule, id: TaskId) -> (Day, Cause) {
  task = schedule.problem.tasks[id]
  outside = max(schedule.problem.today, task.permit)
  if task.after.max_by(before => schedule.bookings[before].end) is some(latest)
      and schedule.bookings[latest].end >= outside {
    return (schedule.bookings[latest].end, :prerequisite(latest))
  }

  (outside, if task.permit > schedule.problem.today { :permit } else { :today })
}

fn gaps_between(problem: Problem, task: Task, from: Day, until: Day) -> List<Gap> {
  require until <= problem.horizon, task.needs.all(need => need.crew < problem.on_duty.size)
  claim every gap in result { from <= gap.day < until and is_real_gap(problem, task, gap) }
  claim every day in from..until {
    result.any(gap => gap.day == day) != problem.is_open(task, day)
  }

  var gaps = List<Gap>()
  for day in from..until {
    if problem.calendar_gap(task, day) is some(need) { gaps.push(Gap { day, need }) }
  }

  gaps
}

// Of the tasks that held the crews, the trace follows the first to let them go.
fn shortage_on(schedule: Schedule, id: TaskId, day: Day) -> Shortage {
  for need in schedule.problem.tasks[id].needs {
    (holders, in_use) = crews_in_use(schedule, need.crew, day)
    if in_use + need.count <= schedule.problem.on_duty[need.crew][day] { continue }
    next = holders.min_by(holder => schedule.bookings[holder].end)
      else panic("the day isn't a calendar gap, so some task holds the crews")
    return Shortage { day, need, in_use, holders, next }
  }

  panic("the search starts every task as early as it can")
}

// The tasks that use a kind of crew on a day, and how many crews that comes to.
fn crews_in_use(schedule: Schedule, crew: Size, day: Day) -> (List<TaskId>, Int) {
  spec tasks = schedule.problem.tasks
  claim result.1 == at_work(tasks, schedule.bookings, crew, day)
  claim every holder in result.0 { holder < tasks.size }
  claim every id in 0..tasks.size {
    result.0.has(id) == (crews_used(tasks, schedule.bookings, id, crew, day) > 0)
  }

  var holders = List<TaskId>(), in_use = 0
  for id, booking in schedule.bookings {
    invariant in_use
      == range_list(0, id).sum(each => crews_used(tasks, schedule.bookings, each, crew, day))
    invariant every holder in holders { holder < id }
    invariant every each in 0..id {
      holders.has(each) == (crews_used(tasks, schedule.bookings, each, crew, day) > 0)
    }

    if not booking.start <= day < booking.end or not booking.days.has(day) { continue }
    count = schedule.problem.tasks[id].crews_needed(crew)
    if count > 0 { holders.push(id) }
    in_use += count
  }

  (holders, in_use)
}
