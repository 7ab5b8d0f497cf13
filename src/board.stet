// Places tasks one at a time, keeping count of the crews that are still free on each day.
import ./problem { Day, Problem, Task, TaskId }

// When each task starts and ends, by TaskId. Nothing has checked these yet.
pub data Dates { starts: List<Day>, ends: List<Day> }

// The task's crews aren't free for long enough before the horizon.
pub data NoRoom { task: TaskId }

pub type Board {
  problem: read Problem,
  free: List<List<Int>>,
  booked_until: Day = 0,
  pub readonly steps: Int = 0,  // the work that it has done, counted in looks at a day
}

pub fn Board.new(problem: Problem) -> Board { Board { problem, free: problem.on_duty } }

// Some milliseconds of a board's work. A round may take a few steps or many millions, since that
// depends on how long its tasks wait and work.
const slice_steps = 4_000_000

pub fn Board.has_done_a_slice(self) -> Bool { @steps >= slice_steps }

// Starts each task as early as the ones before it allow. A task has to come after its
// prerequisites in `order`.
pub fn Board.shift_earlier(edit self, order: [TaskId]) -> Dates fails NoRoom {
  @clear()
  var dates = Dates { starts: List.filled(order.size, 0), ends: List.filled(order.size, 0) }
  for id in order {
    task = @problem.tasks[id]
    if task.started is some(booking) {
      dates.starts[id] = booking.start
      dates.ends[id] = booking.end
      continue
    }

    ready = @problem.ready_day(task, dates.ends)
    (start, end) = @earliest_opening(task, ready) else fail NoRoom { task: id }
    @book(task, start, end)
    dates.starts[id] = start
    dates.ends[id] = end
  }

  dates
}

// Starts each task as late as it can without delaying a milestone or the end of a program, and
// returns the new starts. `dates` has to come from `shift_earlier` with this order.
pub fn Board.shift_later(edit self, order: [TaskId], dates: Dates) -> List<Day> {
  @clear()
  program_ends = @problem.program_ends(dates.ends)
  var deadlines = @problem.tasks.map(task => program_ends[task.program] else panic("it has a task"))
  var starts = copy dates.starts

  // A task that moves takes no new day before its old end, and the tasks still to come end no later
  // than that. So each can at least stay where it was.
  for id in reverse order.sorted_by(each => dates.ends[each]) {
    task = @problem.tasks[id]
    if task.days > 0 and task.started is none {
      (start, end) = @latest_opening(task, deadlines[id])
      @book(task, start, end)
      starts[id] = start
    }

    for before in task.after { deadlines[before] = min(deadlines[before], starts[id]) }
  }

  starts
}

type Outlook = open | gap | taken

fn Board.outlook(edit self, task: Task, day: Day) -> Outlook {
  @steps += 1 + task.needs.size
  var outlook = Outlook.open
  for need in task.needs {
    if @problem.on_duty[need.crew][day] < need.count { return :gap }
    if @free[need.crew][day] < need.count { outlook = :taken }
  }

  outlook
}

// A task pauses for a calendar gap, but not for other work, so a day that's taken ends a run.
fn Board.earliest_opening(edit self, task: Task, ready: Day) -> (Day, Day)? {
  if ready > @problem.horizon { return none }
  var start = ready, end = ready, run = 0
  while run < task.days {
    if end == @problem.horizon { return none }
    match @outlook(task, end) {
      :open => {
        if run == 0 { start = end }
        run += 1
      }
      :gap => {}
      :taken => run = 0
    }

    end += 1
  }

  (start, end)
}

fn Board.latest_opening(edit self, task: Task, deadline: Day) -> (Day, Day) {
  var start = deadline, end = deadline, run = 0
  while run < task.days {
    start = Day.of(start - 1) else panic("the task's old days are still free")
    match @outlook(task, start) {
      :open => {
        if run == 0 { end = start + 1 }
        run += 1
      }
      :gap => {}
      :taken => run = 0
    }
  }

  (start, end)
}

fn Board.book(edit self, task: Task, start: Day, end: Day) {
  for day in start..end {
    if @problem.calendar_gap(task, day) is not none { continue }
    for need in task.needs { @free[need.crew][day] -= need.count }
  }

  @booked_until = max(@booked_until, end)
}

// Leaves only the work that has started.
fn Board.clear(edit self) {
  for crew, counts in @problem.on_duty {
    @free[crew][..@booked_until].copy_from(counts[..@booked_until])
    @steps += @booked_until
  }

  @booked_until = 0
  for task in @problem.tasks {
    booking = task.started else continue
    for need in task.needs {
      for day in booking.days { @free[need.crew][day] -= need.count }
      @steps += booking.days.size
    }

    @booked_until = max(@booked_until, booking.end)
  }
}
