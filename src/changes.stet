// The changes that a trial can make to a plan.
import format { Flat }
import json { Json }
import time { Date }
import ./calendar { on_duty }
import ./meaning { has_unique_task_names }
import ./plan { Extra, Name, Plan, Priority, Task, WorkingDays, max_after, max_periods }
import ./refusal { Refusal, refuse }
import ./resolve { check_prerequisite_count }

pub data MoreCrews { crew: Name, extra: Flat<Extra> }
pub data NewPermit { task: Name, date: Date }
pub data NewPriority { program: Name, priority: Priority }
pub data NewDuration { task: Name, days: WorkingDays }
pub data DroppedTask { task: Name }

pub type Change =
  | crews(MoreCrews)
  | permit(NewPermit)
  | priority(NewPriority)
  | duration(NewDuration)
  | drop(DroppedTask)

pub Change is Json { tag = :member("kind") }

pub fn apply(take plan: Plan, changes: [Change]) -> Plan fails Refusal {
  proved require has_unique_task_names(plan.tasks)
  claim if succeeds { lacks_just_dropped(result.tasks, (old plan).tasks, changes) }
  claim if succeeds {
    has_started_tasks_of(result.tasks, (old plan).tasks, changes)
  }

  claim if succeeds { result.today == (old plan).today }

  // **The past.** Only a change that names an earlier `from` alters the crews of a day that's gone.
  claim if succeeds and not changes.any(change => reaches_back(change, (old plan).today)) {
    has_past_of(result, old plan)
  }

  today = plan.today
  for at, change in changes {
    invariant has_unique_task_names(plan.tasks)
    invariant lacks_just_dropped(plan.tasks, (old plan).tasks, changes[..at])

    match change {
      :crews(more) => {
        edit crew = plan.crews.first_where(each => each.name == more.crew)
          else refuse(:missing, "there's no crew named {more.crew}")
        if crew.extra.size >= max_periods {
          refuse(:bad_plan, "{crew.name} can't have more than {max_periods} extras")
        }

        crew.extra.push(with_first_day(more.extra.value, today))
      }
      :permit(permit) => waiting_task(edit plan.tasks, permit.task).permit = permit.date
      :duration(duration) => waiting_task(edit plan.tasks, duration.task).days = duration.days
      :priority(priority) => {
        edit program = plan.programs.first_where(each => each.name == priority.program)
          else refuse(:missing, "there's no program named {priority.program}")
        program.priority = priority.priority
      }
      :drop(dropped) => plan.tasks = without(plan.tasks, dropped.task)
    }
  }

  plan
}

// What came after the task now comes after its prerequisites, so the other work stays in order.
fn without(take tasks: List<Task>, name: Name) -> List<Task> fails Refusal {
  proved require has_unique_task_names(tasks)
  claim if succeeds { has_unique_task_names(result) }
  claim if succeeds {
    every kept in result {
      kept.name != name and (old tasks).any(task => task.name == kept.name)
    }
  }

  // **Drops.** The task hadn't started, and the rest still wait for each other.
  claim if succeeds {
    any gone in old tasks {
      gone.name == name and gone.started is none and every task in old tasks {
        task.name == name or result.any(kept => is_relinked(task, kept, gone))
      }
    }
  }

  dropped = copy waiting_task(edit tasks, name)
  tasks.retain(task => task.name != name)
  spec others = tasks
  var prerequisites = 0
  for id, edit task in tasks {
    invariant every done in 0..id { is_relinked(others[done], tasks[done], dropped) }

    if task.after.has(name) { task.after = after_drop(task, dropped) }
    prerequisites += task.after.size
    check_prerequisite_count(prerequisites)
  }

  tasks
}

spec fn is_relinked(task: Task, kept: Task, gone: Task) -> Bool {
  identical(kept, Task { ..task, after: kept.after })
    and if task.after.has(gone.name) {
      takes_on(task, kept.after, gone)
    } else {
      kept.after == task.after
    }
}

spec fn takes_on(task: Task, after: [Name], gone: Task) -> Bool {
  every name: Name {
    after.has(name) == (name != gone.name and (task.after.has(name) or gone.after.has(name)))
  }
}

fn after_drop(task: Task, dropped: Task) -> List<Name> fails Refusal {
  claim if succeeds { takes_on(task, result, dropped) }

  var names = Set.of(task.after)
  names.extend(dropped.after)
  after = names.keys().filter(name => name != dropped.name)
  if after.size > max_after {
    refuse(:bad_plan, "{task.name} can't come after more than {max_after} tasks")
  }

  after
}

// Unlike an extra in an uploaded plan, a change with no `from` begins today.
fn with_first_day(extra: Extra, today: Date) -> Extra fails Refusal {
  if extra.from is not none { return extra }
  if extra.through is some(last) and last < today {
    refuse(:bad_call, "a change with no from begins on {today}, so it can't end on {last}")
  }

  Extra { ..extra, from: today }
}

pub spec fn drops(changes: [Change], name: Name) -> Bool {
  changes.any(change => change is :drop(dropped) and dropped.task == name)
}

// Whether `tasks` has the names in `before`, but for those that the changes drop.
pub spec fn lacks_just_dropped(tasks: [Task], before: [Task], changes: [Change]) -> Bool {
  every kept in tasks {
    not drops(changes, kept.name) and before.any(task => task.name == kept.name)
  }
    and every task in before {
      drops(changes, task.name) or tasks.any(kept => kept.name == task.name)
    }
}

spec fn has_started_tasks_of(tasks: [Task], before: [Task], changes: [Change]) -> Bool {
  every task in before {
    task.started is none or any kept in tasks {
      identical(kept, Task { ..task, after: kept.after })
        and (kept.after == task.after or task.after.any(name => drops(changes, name)))
    }
  }
}

spec fn reaches_back(change: Change, today: Date) -> Bool {
  change is :crews(more) and more.extra.value.from is some(from) and from < today
}

spec fn has_past_of(plan: Plan, before: Plan) -> Bool {
  plan.crews.size == before.crews.size and every id, crew in before.crews {
    every day: Int {
      day >= before.today.day_number() or on_duty(plan.crews[id], day) == on_duty(crew, day)
    }
  }
}

fn waiting_task(edit tasks: [Task], name: Name) -> edit Task fails Refusal {
  edit task = tasks.first_where(each => each.name == name)
    else refuse(:missing, "there's no task named {name}")
  if task.started is some(date) { refuse(:started, "{name} started on {date}") }
  task
}
