// Started work that a new calendar leaves without its crews loses those days, and makes them up at
// its end. `problem` always has the terms of `plan`, and `first` is the date of its day 0.
import time { Date }
import ./calendar { on_duty }
import ./dates { joined, spans_of }
import ./meaning { has_same_terms }
import ./plan { Name, Plan, Span, Task, covers }
import ./problem { Day, Problem, TaskId }
import ./promises { needed }
import ./refusal { Refusal, refuse }
import ./scenario { Scenario }
import ./started

spec fn is_closed(plan: Plan, task: Task, day: Int) -> Bool {
  any crew in plan.crews { on_duty(crew, day) < needed(task, crew.name) }
}

// Whether the task's days went from `was` to `now` by nothing but closures. Each day that it lost
// is from today on and lacks its crews, and each that it gained comes after all that it had.
pub spec fn follows_closures(plan: Plan, task: Task, was: [Span], now: [Span]) -> Bool {
  every day: Int {
    if covers(was, day) and not covers(now, day) {
      day >= plan.today.day_number() and is_closed(plan, task, day)
    }
  }
    and every day: Int {
      if covers(now, day) and not covers(was, day) {
        day >= plan.today.day_number()
          and every span in was { span.through.day_number() < day }
          and any lost: Int { covers(was, lost) and not covers(now, lost) }
      }
    }
}

// Whether two plans differ only in their lists of work, and those only by closures.
pub spec fn only_makes_up(given: Plan, made_up: Plan) -> Bool {
  identical(made_up, Plan { ..given, tasks: made_up.tasks })
    and made_up.tasks.size == given.tasks.size
    and every id, task in given.tasks { is_made_up(given, task, made_up.tasks[id]) }
}

spec fn is_made_up(plan: Plan, task: Task, kept: Task) -> Bool {
  identical(kept, Task { ..task, work: kept.work })
    and if task.work is some(was) {
      kept.work is some(now) and follows_closures(plan, task, was, now)
    }
}

// Each task that lists the days that it had in `saved` gets those that the plan's calendars leave
// it.
pub fn make_up(edit plan: Plan, problem: Problem, first: Date, saved: Plan) fails Refusal {
  proved require has_same_terms(problem, plan, first)
  claim if succeeds { only_makes_up(old plan, plan) }

  ids = plan.task_ids()
  for was in saved.tasks {
    id = ids.get(was.name) else continue
    if has_same_start_and_length(was, plan.tasks[id])
        and plan.tasks[id].work.map(spans => joined(spans)) == was.work {
      plan.tasks[id].work = work_after_closures(plan, problem, first, id, was)
    }
  }
}

// Returns a task that had started in `saved`, and whose days aren't just what closures leave it.
pub fn altered_task(saved: Plan, scenario: Scenario) -> Name? {
  claim if result is none { started.keeps_work(saved, scenario.plan) }

  ids = scenario.plan.task_ids()
  for was in saved.tasks {
    if was.started is none { continue }
    if ids.get(was.name) is not some(id) or not is_kept(was, scenario, id) { return was.name }
  }

  none
}

fn is_kept(was: Task, scenario: Scenario, id: TaskId) -> Bool {
  plan = scenario.plan
  if not has_same_start_and_length(was, plan.tasks[id]) { return false }
  work = work_after_closures(plan, scenario.schedule.problem, scenario.first, id, was) catch _ {
    return false
  }

  plan.tasks[id].work == work
}

fn has_same_start_and_length(was: Task, task: Task) -> Bool {
  was.started is not none and task.started == was.started and task.days == was.days
}

// The work of the task at this position, which was saved as `was`.
fn work_after_closures(
  plan: Plan,
  problem: Problem,
  first: Date,
  id: TaskId,
  was: Task,
) -> List<Span>? fails Refusal {
  spans = try was.work
  if spans.all(span => span.through < plan.today) { return spans }
  start = time.days_between(first, try was.started)
  booking = started.listed_booking(was, spans, start, first, problem.horizon)
  task = problem.tasks[id]
  lost = booking.days.filter(day => problem.calendar_gap(task, day) is not none)
  first_lost = lost.first() else return spans

  // It can't lose its start, a day that has gone, or a day that only a correction to its crews
  // rules out. Its days then stay as they were, which `pin` refuses.
  if first_lost == start or first_lost < problem.today { return spans }
  if not lost.all(day => lacks_crews(plan, problem, was, day)) { return spans }

  added = problem.open_days(task, booking.end, lost.size)
    else refuse(:no_room, "the calendar has too few days to finish {was.name}")
  spans_of(first, booking.days.filter(day => problem.calendar_gap(task, day) is none) + added)
}

fn lacks_crews(plan: Plan, problem: Problem, task: Task, day: Day) -> Bool {
  task.crews.any((name, count) => {
    plan.crews.find_where(crew => crew.name == name) is not some(id)
      or problem.on_duty[id][day] < count
  })
}
