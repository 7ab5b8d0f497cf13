// A schedule that keeps the rules. The search only proposes dates, and this is the one place where
// they can become a Schedule, so nothing that's sent or saved can skip the check.
import ./problem { Booking, CrewId, Day, Problem, Task, TaskId }

pub type Schedule { pub readonly problem: Frozen<Problem>, pub readonly bookings: List<Booking> }
  // Every task is booked, for as many days as it takes, and before the horizon.
  claim @bookings.size == @problem.tasks.size
  claim every id, booking in @bookings {
    booking.days.size == @problem.tasks[id].days and booking.end <= @problem.horizon
  }

  // **Pauses.** A task pauses only for the calendar, unless it has started and its days are given.
  claim every id, booking in @bookings {
    @problem.tasks[id].started is not none or @problem.follows_calendar(@problem.tasks[id], booking)
  }

  // **Prerequisites.** No task starts before its prerequisites finish, or before its permit comes.
  claim every id, booking in @bookings {
    booking.start >= @problem.tasks[id].permit
      and every before in @problem.tasks[id].after { @bookings[before].end <= booking.start }
  }

  // **Crews.** No day uses more crews than exist.
  claim every crew in 0..@problem.on_duty.size {
    every day in 0..@problem.horizon {
      at_work(@problem.tasks, @bookings, crew, day) <= @problem.on_duty[crew][day]
    }
  }

  // **Started work.** It stays on exactly its days, and no other work is booked in the past.
  claim every id, booking in @bookings {
    match @problem.tasks[id].started {
      some(pinned) => booking == pinned
      none => booking.start >= @problem.today
    }
  }

// The number of crews of one kind that are at work on a day.
pub spec fn at_work(tasks: [Task], bookings: [Booking], crew: Int, day: Int) -> Int {
  range_list(0, tasks.size).sum(id => crews_used(tasks, bookings, id, crew, day))
}

pub spec fn crews_used(tasks: [Task], bookings: [Booking], id: Int, crew: Int, day: Int) -> Int {
  task = tasks.get(id) else return 0
  booking = bookings.get(id) else return 0
  if not booking.days.any(worked => worked == day) { return 0 }
  task.needs.sum(need => if need.crew == crew { need.count } else { 0 })
}

// Returns none if the bookings break a rule.
pub fn check(problem: Frozen<Problem>, take bookings: List<Booking>) -> Schedule? {
  claim if result is some(schedule) {
    schedule.problem == problem and schedule.bookings == bookings
  }

  if bookings.size != problem.tasks.size { return none }
  for id, booking in bookings {
    task = problem.tasks[id]
    if booking.days.size != task.days or booking.end > problem.horizon { return none }
    if task.started is some(pinned) and booking != pinned { return none }
    if task.started is none and booking.start < problem.today { return none }
    if task.started is none and not pauses_only_for_gaps(problem, task, booking) { return none }
    if booking.start < task.permit { return none }
    if task.after.any(before => bookings[before].end > booking.start) { return none }
  }

  for crew in 0..problem.on_duty.size {
    if overbooked_day(problem, bookings, crew) is not none { return none }
  }

  Schedule { problem, bookings }
}

fn pauses_only_for_gaps(problem: Problem, task: Task, booking: Booking) -> Bool {
  claim result == problem.follows_calendar(task, booking)

  var next = 0  // the position of the first working day that's still to come
  for day in booking.start..booking.end {
    invariant every i in 0..booking.days.size { (booking.days[i] < day) == (i < next) }

    is_worked = booking.days.get(next) == day
    if is_worked != (problem.calendar_gap(task, day) is none) { return false }
    if is_worked { next += 1 }
  }

  true
}

// The first day on which the bookings use more crews of this kind than exist.
pub fn overbooked_day(problem: Problem, bookings: [Booking], crew: CrewId) -> Day? {
  require bookings.size == problem.tasks.size, crew < problem.on_duty.size
  claim (result is none) == every day in 0..problem.horizon {
    at_work(problem.tasks, bookings, crew, day) <= problem.on_duty[crew][day]
  }

  var load = List.filled(problem.horizon, 0)
  for id, task in problem.tasks {
    invariant every day in 0..load.size {
      load[day]
        == range_list(0, id).sum(each => crews_used(problem.tasks, bookings, each, crew, day))
    }

    count = task.crews_needed(crew)
    if count != 0 { add_load(edit load, bookings[id], count) }
  }

  for day, count in load {
    if count > problem.on_duty[crew][day] { return day }
  }

  none
}

fn add_load(edit load: [Int], booking: Booking, count: Int) {
  claim every day in 0..load.size {
    load[day] == (old load)[day] + if booking.days.any(worked => worked == day) { count } else { 0 }
  }

  for at, worked in booking.days {
    invariant every day in 0..load.size {
      load[day]
        == (old load)[day] + if booking.days[..at].any(each => each == day) { count } else { 0 }
    }

    load[worked] += count
  }
}
