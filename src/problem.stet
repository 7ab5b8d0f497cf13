// A plan as the scheduler sees it. Tasks, crews and programs are positions in the plan's lists, and
// days are counted from the plan's first.

pub type Day = Size
pub type TaskId = Size
pub type CrewId = Size
pub type ProgramId = Size

pub data Need { crew: CrewId, count: Int } where count > 0

pub data Task {
  program: ProgramId,
  days: Size,
  needs: List<Need> = [],
  after: List<TaskId> = [],
  permit: Day = 0,
}

pub data Problem {
  today: Day,
  horizon: Day,              // All work has to be done before this day.
  on_duty: List<List<Int>>,  // the number of crews of each kind, by day
  priorities: List<Int>,     // by program
  tasks: List<Task>,
  order: List<TaskId>,  // every task, each after its prerequisites
}
  where every counts in on_duty { counts.size == horizon } and every task in tasks {
    task.program < priorities.size
      and every need in task.needs { need.crew < on_duty.size }
      and every prerequisite in task.after { prerequisite < tasks.size }
  }
