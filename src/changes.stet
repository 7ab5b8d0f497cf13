// The changes that a trial can make to a plan.
import format { Flat }
import json { Json }
import time { Date }
import ./calendar { on_duty }
import ./plan { Extra, Name, Plan, Priority, Task, WorkingDays, max_periods }
import ./refusal { Refusal, refuse }

pub data MoreCrews { crew: Name, extra: Flat<Extra> }
pub data NewPermit { task: Name, date: Date }
pub data NewPriority { program: Name, priority: Priority }
pub data NewDuration { task: Name, days: WorkingDays }

pub type Change =
  | crews(MoreCrews)
  | permit(NewPermit)
  | priority(NewPriority)
  | duration(NewDuration)

pub Change is Json { tag = :member("kind") }

pub fn apply(take plan: Plan, changes: [Change]) -> Plan fails Refusal {
  claim if succeeds { has_started_tasks_of(result.tasks, (old plan).tasks) }
  claim if succeeds { result.today == (old plan).today }

  // **The past.** Only a change that names an earlier `from` alters the crews of a day that's gone.
  claim if succeeds and not changes.any(change => reaches_back(change, (old plan).today)) {
    has_past_of(result, old plan)
  }

  today = plan.today
  for change in changes {
    match change {
      :crews(more) => {
        edit crew = plan.crews.first_where(each => each.name == more.crew)
          else refuse(:missing, "there's no crew named {more.crew}")
        if crew.extra.size >= max_periods {
          refuse(:bad_plan, "{crew.name} can't have more than {max_periods} extras")
        }

        crew.extra.push(with_first_day(more.extra.value, today))
      }
      :permit(permit) => waiting_task(edit plan.tasks, permit.task).permit = permit.date
      :duration(duration) => waiting_task(edit plan.tasks, duration.task).days = duration.days
      :priority(priority) => {
        edit program = plan.programs.first_where(each => each.name == priority.program)
          else refuse(:missing, "there's no program named {priority.program}")
        program.priority = priority.priority
      }
    }
  }

  plan
}

// Unlike an extra in an uploaded plan, a change with no `from` begins today.
fn with_first_day(extra: Extra, today: Date) -> Extra fails Refusal {
  if extra.from is not none { return extra }
  if extra.through is some(last) and last < today {
    refuse(:bad_call, "a change with no from begins on {today}, so it can't end on {last}")
  }

  Extra { ..extra, from: today }
}

spec fn has_started_tasks_of(tasks: [Task], before: [Task]) -> Bool {
  tasks.size == before.size
    and every id, task in before { task.started is none or identical(tasks[id], task) }
}

spec fn reaches_back(change: Change, today: Date) -> Bool {
  change is :crews(more) and more.extra.value.from is some(from) and from < today
}

spec fn has_past_of(plan: Plan, before: Plan) -> Bool {
  plan.crews.size == before.crews.size and every id, crew in before.crews {
    every day: Int {
      day >= before.today.day_number() or on_duty(plan.crews[id], day) == on_duty(crew, day)
    }
  }
}

fn waiting_task(edit tasks: [Task], name: Name) -> edit Task fails Refusal {
  edit task = tasks.first_where(each => each.name == name)
    else refuse(:missing, "there's no task named {name}")
  if task.started is some(date) { refuse(:started, "{name} started on {date}") }
  task
}
