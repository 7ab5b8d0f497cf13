// The rules on how a task that has started may differ in a later version of its plan. There are
// three, with the strictest first. Each allows all that the one above it does.
//
//   keeps_all_days               holds in an update, of a task with no report on it
//   keeps_days_but_for_closures  holds of a trial's changes, and of an upload over the plan
//   keeps_past_days              holds in every save and trial, even of a task with a report
import time { Date }
import ./closures { follows_closures, has_same_start_and_length, work_after_closures }
import ./dates { spans_before }
import ./plan { Name, Plan, Task, covers, same_days }
import ./problem { TaskId }
import ./report { Report, is_reported }
import ./scenario { Scenario }

// Nothing about the task changes.
pub spec fn keeps_all_days(task: Task, kept: Task) -> Bool {
  identical(kept, Task { ..task, work: kept.work })
    and task.work is some(spans)
    and kept.work is some(kept_spans)
    and same_days(spans, kept_spans)
}

// It has the same start and as many days. They are the same days, except for those that `after`'s
// calendars make it lose and make up.
pub spec fn keeps_days_but_for_closures(task: Task, kept: Task, after: Plan) -> Bool {
  kept.name == task.name
    and kept.started == task.started
    and kept.days == task.days
    and task.work is some(spans)
    and kept.work is some(kept_spans)
    and follows_closures(after, kept, spans, kept_spans)
}

// It has the same start, and the same days before `today`. The rest may change in any way.
pub spec fn keeps_past_days(task: Task, kept: Task, today: Date) -> Bool {
  kept.name == task.name
    and kept.started == task.started
    and task.work is some(spans)
    and kept.work is some(kept_spans)
    and every day: Int {
      day >= today.day_number() or covers(spans, day) == covers(kept_spans, day)
    }
}

// These apply the rules to whole plans. Every task that had started in `before` is in `after`.
pub spec fn all_keep_days_but_for_closures(before: Plan, after: Plan) -> Bool {
  every task in before.tasks {
    task.started is none or after.tasks.any(kept => keeps_days_but_for_closures(task, kept, after))
  }
}

pub spec fn all_keep_past_days(before: Plan, after: Plan) -> Bool {
  every task in before.tasks {
    task.started is none or after.tasks.any(kept => keeps_past_days(task, kept, before.today))
  }
}

pub spec fn is_allowed_in_update(before: Plan, after: Plan, reports: [Report]) -> Bool {
  after.tasks.size == before.tasks.size and every id, task in before.tasks {
    if task.started is not none {
      keeps_past_days(task, after.tasks[id], before.today)
        and (is_reported(task, reports) or keeps_all_days(task, after.tasks[id]))
    }
  }
}

pub spec fn is_allowed_in_trial(before: Plan, after: Plan, reports: [Report]) -> Bool {
  opaque
  all_keep_past_days(before, after) and every task in before.tasks {
    task.started is none
      or is_reported(task, reports)
      or after.tasks.any(kept => keeps_days_but_for_closures(task, kept, after))
  }
}

// Returns a task that had started in `before`, and that `after` drops or gives another past. Work
// that isn't listed counts as moved, since a new calendar could move it.
pub fn task_changed_in_the_past(before: Plan, after: Plan) -> Name? {
  claim if result is none { all_keep_past_days(before, after) }
  claim (result is none) == every task in before.tasks {
    task.started is none or after.tasks.any(kept => lists_past_days(task, kept, before.today))
  }

  before.tasks.first_where(task => {
    task.started is not none
      and not after.tasks.any(kept => lists_past_days(task, kept, before.today))
  })?.name
}

// Comparing dates first is much quicker than comparing names.
fn lists_past_days(task: Task, kept: Task, today: Date) -> Bool {
  claim if result { keeps_past_days(task, kept, today) }

  kept.started == task.started
    and kept.name == task.name
    and task.work is some(spans)
    and kept.work is some(kept_spans)
    and spans_before(spans, today) == spans_before(kept_spans, today)
}

// Returns a task that had started in `saved`, and whose days aren't just what closures leave it.
pub fn task_changed_beyond_closures(saved: Plan, scenario: Scenario) -> Name? {
  claim if result is none { all_keep_days_but_for_closures(saved, scenario.plan) }

  ids = scenario.plan.task_ids()
  for was in saved.tasks {
    if was.started is none { continue }
    if ids.get(was.name) is not some(id) or not lists_days_but_for_closures(was, scenario, id) {
      return was.name
    }
  }

  none
}

fn lists_days_but_for_closures(was: Task, scenario: Scenario, id: TaskId) -> Bool {
  proved require scenario.plan.tasks.get(id)?.name == was.name
  claim if result {
    keeps_days_but_for_closures(was, scenario.plan.tasks[id], scenario.plan)
  }

  plan = scenario.plan
  if not has_same_start_and_length(was, plan.tasks[id]) { return false }
  work = work_after_closures(plan, scenario.schedule.problem, scenario.first, id, was) catch _ {
    return false
  }

  plan.tasks[id].work == work
}
