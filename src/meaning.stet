// Says, for proofs, when a Problem's numbers mean just what a plan's names and dates do. `first`
// is always the date of day 0.
import time { Date }
import ./calendar
import ./plan { Plan, Task, covers }
import ./problem { Problem }

pub spec fn day_of(first: Date, date: Date) -> Int { date.day_number() - first.day_number() }

pub spec fn stands_for(problem: Problem, plan: Plan, first: Date) -> Bool {
  has_same_terms(problem, plan, first)
    and every id, task in plan.tasks { has_same_progress(problem, problem.tasks[id], task, first) }
}

// Everything but which work has started.
pub spec fn has_same_terms(problem: Problem, plan: Plan, first: Date) -> Bool {
  has_unique_names(plan)
    and problem.today == day_of(first, plan.today)
    and problem.priorities.size == plan.programs.size
    and problem.on_duty.size == plan.crews.size
    and problem.tasks.size == plan.tasks.size
    and every id, program in plan.programs { problem.priorities[id] == program.priority }
    and every id, crew in plan.crews {
      every day in 0..problem.horizon {
        problem.on_duty[id][day] == calendar.on_duty(crew, first.day_number() + day)
      }
    }
    and every id, task in plan.tasks { is_same_task(problem.tasks[id], task, plan, first) }
}

pub spec fn has_unique_task_names(tasks: [Task]) -> Bool {
  every i, a in tasks {
    every j, b in tasks { i == j or a.name != b.name }
  }
}

pub spec fn has_unique_names(plan: Plan) -> Bool {
  has_unique_task_names(plan.tasks)
    and every i, a in plan.crews {
      every j, b in plan.crews { i == j or a.name != b.name }
    }
    and every i, a in plan.programs {
      every j, b in plan.programs { i == j or a.name != b.name }
    }
}

pub spec fn is_same_task(numbered: problem.Task, task: Task, plan: Plan, first: Date) -> Bool {
  numbered.days == task.days
    and plan.programs.get(numbered.program)?.name == task.program
    and numbered.permit == max(day_of(first, task.permit else first), 0)
    and numbered.after.size == task.after.size
    and every i, name in task.after { plan.tasks.get(numbered.after[i])?.name == name }
    and numbered.needs.size == task.crews.size
    and every i, entry in task.crews.entry_list() {
      plan.crews.get(numbered.needs[i].crew)?.name == entry.key
        and numbered.needs[i].count == entry.value
    }
}

// Started work is pinned to the days that the plan lists, or else to those that the calendar gives.
pub spec fn has_same_progress(
  problem: Problem,
  numbered: problem.Task,
  task: Task,
  first: Date,
) -> Bool {
  date = task.started else return numbered.started is none and task.work is none
  pinned = numbered.started else return false
  pinned.start == day_of(first, date) and match task.work {
    some(spans) => lists(spans, pinned.days, first)
    none => problem.follows_calendar(numbered, pinned)
  }
}

// Whether the spans cover exactly these days.
pub spec fn lists(spans: [plan.Span], days: [problem.Day], first: Date) -> Bool {
  every day in days { covers(spans, first.day_number() + day) } and every span in spans {
    every day in day_of(first, span.from)..=day_of(first, span.through) {
      days.any(each => each == day)
    }
  }
}

pub proof fn lists_by_date(spans: [plan.Span], days: [problem.Day], first: Date, day: Int) {
  require lists(spans, days, first)
  claim covers(spans, day) == days.any(each => each == day - first.day_number())
}
