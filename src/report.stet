// What really happened to a task, as a client reports it.
import json { Json }
import time { Date }
import ./plan { Name, Plan, Task }
import ./refusal { Refusal, refuse }

// `left` counts working days from the new date. Its range is checked along with the other fields,
// so that the refusal can name the task.
pub data Report is Json {
  task: Name,
  waiting: Bool = false,
  started: Date? = none,
  finished: Date? = none,
  left: Int? = none,
}

pub spec fn is_reported(task: Task, reports: [Report]) -> Bool {
  reports.any(report => report.task == task.name)
}

// The report on each of the plan's tasks, if it has one.
pub fn by_task(plan: Plan, reports: [Report]) -> List<Report?> fails Refusal {
  claim if succeeds {
    result.size == plan.tasks.size and every id, task in plan.tasks {
      result[id] is none or reports.any(report => report.task == task.name)
    }
  }

  ids = plan.task_ids()
  var found = List<Report?>.filled(plan.tasks.size, none)
  for report in reports {
    id = ids.get(report.task) else refuse(:missing, "there's no task named {report.task}")
    if found[id] is not none { refuse(:bad_call, "{report.task} is reported twice") }
    found[id] = report
  }

  found
}
