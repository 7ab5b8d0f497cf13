// Work that has already started, and so keeps its days whatever else changes.
import time { Date }
import ./closures { follows_closures, has_same_start_and_length, work_after_closures }
import ./dates { spans_before }
import ./plan { Name, Plan, Task, covers }
import ./problem { TaskId }
import ./scenario { Scenario }

// Every task that had started in `before` is in `after`, with the same start and as many days. They
// are the same days, except for those that `after`'s calendars make it lose and make up.
pub spec fn keeps_work(before: Plan, after: Plan) -> Bool {
  every task in before.tasks {
    task.started is none or after.tasks.any(kept => is_same_work(task, kept, after))
  }
}

pub spec fn is_same_work(task: Task, kept: Task, after: Plan) -> Bool {
  kept.name == task.name
    and kept.started == task.started
    and kept.days == task.days
    and task.work is some(spans)
    and kept.work is some(kept_spans)
    and follows_closures(after, kept, spans, kept_spans)
}

// Every task that had started in `before` is in `after`, with the same start and the same days
// before `before.today`.
pub spec fn keeps_past(before: Plan, after: Plan) -> Bool {
  every task in before.tasks {
    task.started is none or after.tasks.any(kept => has_same_past(task, kept, before.today))
  }
}

pub spec fn has_same_past(task: Task, kept: Task, today: Date) -> Bool {
  kept.name == task.name
    and kept.started == task.started
    and task.work is some(spans)
    and kept.work is some(kept_spans)
    and every day: Int {
      day >= today.day_number() or covers(spans, day) == covers(kept_spans, day)
    }
}

// Returns a task that had started in `before`, and that `after` drops or gives another past. Work
// that isn't listed counts as moved, since a new calendar could move it.
pub fn moved_task(before: Plan, after: Plan) -> Name? {
  claim if result is none { keeps_past(before, after) }
  claim (result is none) == every task in before.tasks {
    task.started is none or after.tasks.any(kept => lists_same_past(task, kept, before.today))
  }

  before.tasks.first_where(task => {
    task.started is not none
      and not after.tasks.any(kept => lists_same_past(task, kept, before.today))
  })?.name
}

// Comparing dates first is much quicker than comparing names.
fn lists_same_past(task: Task, kept: Task, today: Date) -> Bool {
  claim if result { has_same_past(task, kept, today) }

  kept.started == task.started
    and kept.name == task.name
    and task.work is some(spans)
    and kept.work is some(kept_spans)
    and spans_before(spans, today) == spans_before(kept_spans, today)
}

// Returns a task that had started in `saved`, and whose days aren't just what closures leave it.
pub fn altered_task(saved: Plan, scenario: Scenario) -> Name? {
  claim if result is none { keeps_work(saved, scenario.plan) }

  ids = scenario.plan.task_ids()
  for was in saved.tasks {
    if was.started is none { continue }
    if ids.get(was.name) is not some(id) or not is_kept(was, scenario, id) { return was.name }
  }

  none
}

fn is_kept(was: Task, scenario: Scenario, id: TaskId) -> Bool {
  proved require scenario.plan.tasks.get(id)?.name == was.name
  claim if result { is_same_work(was, scenario.plan.tasks[id], scenario.plan) }

  plan = scenario.plan
  if not has_same_start_and_length(was, plan.tasks[id]) { return false }
  work = work_after_closures(plan, scenario.schedule.problem, scenario.first, id, was) catch _ {
    return false
  }

  plan.tasks[id].work == work
}
