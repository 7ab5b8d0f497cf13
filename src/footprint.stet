// Estimates the bytes of memory that a plan takes. What's in use can't be measured in its place,
// since a plan takes more once it has been read back from the disk, and grows as its work starts.
// The figures are a little over what was measured, and the scripts in test/ check that they
// suffice.
import ./plan { Crew, Name, Plan, Task }
import ./resolve { horizon, max_working_days }

pub data Footprint {
  plan: Size,      // the plan, once all its work has started
  growth: Size,    // the part of that which it doesn't take yet
  schedule: Size,  // one schedule for it, with each crew's calendar by the day
}

// The footprints of all the saved plans together.
pub data Totals { plans: Size, growth: Size, largest_scenario: Size }

pub fn Footprint.of(plan: Plan) -> Footprint {
  // A plan with more days than this will be refused as `bad_plan`, and not for their memory.
  days = min(plan.tasks.sum(task => task.days), max_working_days)
  growth = min(plan.tasks.sum(task => unlisted_work(task)), 128 * days)
  Footprint {
    plan: 1_024
      + list(plan.crews.size, 128)
      + plan.crews.sum(crew => crew_bytes(crew))
      + list(plan.programs.size, 32)
      + plan.programs.sum(program => text(program.name))
      + list(plan.tasks.size, 256)
      + plan.tasks.sum(task => task_bytes(task))
      + growth,
    growth,
    schedule: (plan.crews.size + 1) * horizon * 10
      + plan.tasks.sum(task => 600 + 32 * task.crews.size + 16 * task.after.size)
      + 24 * days,
  }
}

// A copy of the plan with a schedule, which is what a trial holds.
pub fn Footprint.scenario(self) -> Size { @plan + @schedule }

fn crew_bytes(crew: Crew) -> Size {
  text(crew.name) + list(7, 8) + list(crew.closed.size, 48) + list(crew.extra.size, 72)
}

fn task_bytes(task: Task) -> Size {
  text(task.name)
    + text(task.program)
    + list(task.crews.size, 48)
    + task.crews.map((name, _) => text(name)).sum()
    + list(task.after.size, 24)
    + task.after.sum(name => text(name))
    + if task.work is none { 0 } else { work_bytes(task) }
}

fn unlisted_work(task: Task) -> Size {
  if task.work is none { work_bytes(task) } else { 0 }
}

// A closure can make any day a span of its own.
fn work_bytes(task: Task) -> Size { list(task.days, 48) }

fn text(name: Name) -> Size { name.size.round_up(16) }

// A list's room doubles as it's filled.
fn list(items: Size, bytes_each: Size) -> Size {
  if items == 0 { 0 } else { 16 + (bytes_each << (items - 1).bit_width()) }
}
