// Estimates the bytes of memory that a plan takes. What's in use can't be measured in its place,
// since a plan takes more once it has been read back from the disk, and grows as its work starts.
// The figures are a little over what was measured, and the scripts in test/ check that they
// suffice.
import ./plan { Crew, Name, Plan, Task, Weekday }
import ./resolve { horizon, max_working_days }

// What each of a plan's parts takes, apart from the lists and names that it points to.
const saved_row_bytes = 1_024
const crew_bytes = 128
const weekday_bytes = 8
const span_bytes = 48
const extra_bytes = 72
const program_bytes = 32
const task_bytes = 256
const named_need_bytes = 48  // an entry in a task's `crews`
const name_bytes = 24        // an entry in its `after`

// The most that `work_bytes` comes to for each of a task's days.
const max_listed_day_bytes = 128

// What each of a schedule's parts takes.
const crew_day_bytes = 10         // the count of one kind of crew on one day
const scheduled_task_bytes = 600  // a task's numbered form and its booking
const numbered_need_bytes = 32
const numbered_prerequisite_bytes = 16
const booked_day_bytes = 24

pub data Footprint {
  plan: Size,      // the plan, once all its work has started
  growth: Size,    // the part of that which it doesn't take yet
  schedule: Size,  // one schedule for it, with each crew's calendar by the day
}

// The footprints of all the saved plans together.
pub data Totals { plans: Size, growth: Size, largest_scenario: Size }

pub fn Footprint.of(plan: Plan) -> Footprint {
  // A plan with more days than this will be refused as `bad_plan`, and not for their memory.
  days = min(plan.tasks.sum(task => task.days), max_working_days)
  growth = min(plan.tasks.sum(task => unlisted_work(task)), max_listed_day_bytes * days)
  day_tables = plan.crews.size + 1  // one for each calendar, and one to check their load
  Footprint {
    plan: saved_row_bytes
      + list(plan.crews.size, crew_bytes)
      + plan.crews.sum(crew => crew_contents(crew))
      + list(plan.programs.size, program_bytes)
      + plan.programs.sum(program => text(program.name))
      + list(plan.tasks.size, task_bytes)
      + plan.tasks.sum(task => task_contents(task))
      + growth,
    growth,
    schedule: day_tables * horizon * crew_day_bytes
      + plan.tasks.sum(task => scheduled_task(task))
      + booked_day_bytes * days,
  }
}

// A copy of the plan with a schedule, which is what a trial holds.
pub fn Footprint.scenario(self) -> Size { @plan + @schedule }

fn crew_contents(crew: Crew) -> Size {
  text(crew.name)
    + list(Weekday.all.size, weekday_bytes)
    + list(crew.closed.size, span_bytes)
    + list(crew.extra.size, extra_bytes)
}

fn task_contents(task: Task) -> Size {
  text(task.name)
    + text(task.program)
    + list(task.crews.size, named_need_bytes)
    + task.crews.map((name, _) => text(name)).sum()
    + list(task.after.size, name_bytes)
    + task.after.sum(name => text(name))
    + if task.work is none { 0 } else { work_bytes(task) }
}

fn scheduled_task(task: Task) -> Size {
  scheduled_task_bytes
    + numbered_need_bytes * task.crews.size
    + numbered_prerequisite_bytes * task.after.size
}

fn unlisted_work(task: Task) -> Size {
  if task.work is none { work_bytes(task) } else { 0 }
}

// A closure can make any day a span of its own.
fn work_bytes(task: Task) -> Size { list(task.days, span_bytes) }

// Memory is handed out in multiples of this.
const block_bytes = 16

fn text(name: Name) -> Size { name.size.round_up(block_bytes) }

// A list's room doubles as it's filled.
fn list(items: Size, bytes_each: Size) -> Size {
  if items == 0 { 0 } else { block_bytes + (bytes_each << (items - 1).bit_width()) }
}
