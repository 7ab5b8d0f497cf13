// A plan as the scheduler sees it. Tasks, crews and programs are positions in the plan's lists, and
// days are counted from the plan's first.

pub type Day = Size
pub type TaskId = Size
pub type CrewId = Size
pub type ProgramId = Size

pub data Need { crew: CrewId, count: Int } where count > 0

pub data Task {
  program: ProgramId,
  days: Size,
  needs: List<Need> = [],
  after: List<TaskId> = [],
  permit: Day = 0,
  started: Booking? = none,
}

pub fn Task.crews_needed(self, crew: CrewId) -> Int {
  @needs.sum(need => if need.crew == crew { need.count } else { 0 })
}

pub data Problem {
  today: Day,
  horizon: Day,              // All work has to be done before this day.
  on_duty: List<List<Int>>,  // the number of crews of each kind, by day
  priorities: List<Int>,     // by program
  tasks: List<Task>,
  order: List<TaskId>,  // every task, each after its prerequisites
}
  where every counts in on_duty { counts.size == horizon } and every task in tasks {
    task.program < priorities.size
      and every need in task.needs { need.crew < on_duty.size }
      and every prerequisite in task.after { prerequisite < tasks.size }
  }

// When one task is done. `start` is its first working day, and `end` is the day after its last. A
// milestone, which has none, ends as it starts.
pub data Booking { start: Day, end: Day, days: List<Day> }
  where start <= end
    and every day in days { start <= day < end }
    and every i in 1..days.size { days[i - 1] < days[i] }
    and if days.is_empty() {
      start == end
    } else {
      start == days[0] and end == days[days.size - 1] + 1
    }

pub spec fn Booking.works_on(self, day: Int) -> Bool { @days.any(worked => worked == day) }

// Whether the calendar has every crew that the task needs on that day.
pub spec fn Problem.is_open(self, task: Task, day: Int) -> Bool {
  every need in task.needs { need.count <= (@on_duty.get(need.crew)?.get(day) else 0) }
}

// Whether the booking has just those days, from its start to its end, that the calendar allows.
pub spec fn Problem.follows_calendar(self, task: Task, booking: Booking) -> Bool {
  every day in booking.start..booking.end { booking.works_on(day) == @is_open(task, day) }
}

// Returns a need of the task that the calendar can't meet on that day, even if nothing else is
// going on. The task pauses on such a day, which is called a calendar gap.
pub fn Problem.calendar_gap(self, task: Task, day: Day) -> Need? {
  claim (result is none) == @is_open(task, day)

  task.needs.first_where(need => @on_duty[need.crew][day] < need.count)
}

// Books a task on the first days from `from` on that its calendars allow. Returns none if they run
// out. A task that has started keeps the booking that it has.
pub fn Problem.booking_from(self, task: Task, from: Day) -> Booking? {
  claim if result is some(booking) and task.started is none { @follows_calendar(task, booking) }

  if task.started is some(pinned) { return pinned }
  var days = List<Day>(), end = from
  while days.size < task.days {
    invariant from <= end and every day in days { from <= day < end }

    if end >= @horizon { return none }
    if @calendar_gap(task, end) is none { days.push(end) }
    end += 1
  }

  Booking { start: days.first() else from, end, days }
}

// The first `count` days from `from` on that have the task's crews, or none if there aren't as
// many.
pub fn Problem.open_days(self, task: Task, from: Day, count: Size) -> List<Day>? {
  claim if result is some(days) {
    days.size == count and every day in days { day >= from }
  }

  @booking_from(Task { ..task, days: count, started: none }, from)?.days
}

// The first day on which a waiting task could start if it needed no crews, given each task's end.
pub fn Problem.ready_day(self, task: Task, ends: [Day]) -> Day {
  var ready = max(@today, task.permit)
  for before in task.after { ready = max(ready, ends[before]) }
  ready
}

// The day on which each program is complete, given each task's end. It's none if it has no tasks.
pub fn Problem.program_ends(self, ends: [Day]) -> List<Day?> {
  var latest = List<Day?>.filled(@priorities.size, none)
  for id, task in @tasks {
    latest[task.program] = max(latest[task.program] else 0, ends[id])
  }

  latest
}

// What the search tries to lower. A program costs its priority times the average wait for its
// goals, in hundredths of a day. Its goals are its end and the milestones still ahead. With a sum
// in place of the average, a program could overtake a more important one by listing more of those.
pub fn Problem.cost(self, ends: [Day]) -> Int {
  var waits = @program_ends(ends).map(end => @days_until(end else @today))
  var goals = List.filled(waits.size, 1)
  for id, task in @tasks {
    if task.days > 0 or task.started is not none { continue }
    waits[task.program] += @days_until(ends[id])
    goals[task.program] += 1
  }

  var total = 0
  for program, priority in @priorities { total += priority * 100 * waits[program] / goals[program] }
  total
}

fn Problem.days_until(self, day: Day) -> Int { max(day - @today, 0) }
