// Checks that a plan makes sense, and turns its names and dates into a Problem's numbers.
import graph
import time { Date }
import ./calendar
import ./closures
import ./meaning
import ./pinning
import ./plan { Name, Plan }
import ./problem { Day, Need, Problem, Task, TaskId }
import ./refusal { Refusal, refuse }

pub const horizon = 10_958            // 30 years
pub const max_working_days = 250_000  // of all of a plan's tasks together
pub const max_prerequisites = 100_000

// The date of day 0, which is today unless work started earlier.
pub fn first_date(plan: Plan) -> Date {
  var first = plan.today
  for task in plan.tasks {
    if task.started is some(date) and date < first { first = date }
  }

  first
}

pub fn resolve(plan: Plan) -> Problem {
  // **Translation.** The problem has just the plan's tasks, prerequisites, needs and calendars.
  claim if succeeds { meaning.stands_for(result, plan, first_date(plan)) }

  var problem = terms(plan)
  pinning.pin(edit problem, plan, first_date(plan))
  problem
}

// The same for a new version of `saved`, whose started work may have days to make up.
pub fn resolve_changed(take plan: Plan, saved: Plan) -> (Frozen<Plan>, Frozen<Problem>) {
  claim if succeeds { meaning.stands_for(result.1, result.0, first_date(result.0)) }
  claim if succeeds { closures.only_makes_up(old plan, result.0) }

  var problem = terms(plan)
  closures.make_up(edit plan, problem, first_date(plan), saved)
  pinning.pin(edit problem, plan, first_date(plan))
  (Frozen.of(plan), Frozen.of(problem))
}

// The problem with no task started yet.
pub fn terms(plan: Plan) -> Problem {
  claim if succeeds { meaning.has_same_terms(result, plan, first_date(plan)) }
  claim if succeeds {
    every task in result.tasks { task.started is none }
  }

  first = first_date(plan)
  if first.plus_days(horizon) is none { refuse(:bad_plan, "{first} is too far in the future") }
  today = time.days_between(first, plan.today)
  if today >= horizon {
    refuse(:bad_plan, "the plan's work began more than 30 years ago")
  }

  if plan.tasks.sum(task => task.days) > max_working_days {
    refuse(:bad_plan, "a plan can't have more than {max_working_days} working days in all")
  }

  check_prerequisite_count(plan.tasks.sum(task => task.after.size))
  tasks = numbered_tasks(plan, first)
  Problem {
    today,
    horizon,
    on_duty: plan.crews.map(crew => calendar.crews_by_day(crew, first.day_number(), horizon)),
    priorities: plan.programs.map(program => Int(program.priority)),
    order: dependency_order(plan, tasks),
    tasks,
  }
}

pub fn check_prerequisite_count(total: Int) fails Refusal {
  if total > max_prerequisites {
    refuse(:bad_plan, "a plan can't have more than {max_prerequisites} prerequisites in all")
  }
}

fn numbered_tasks(plan: Plan, first: Date) -> List<Task> {
  claim if succeeds {
    meaning.has_unique_names(plan) and result.size == plan.tasks.size
  }

  claim if succeeds {
    every id, task in plan.tasks {
      meaning.is_same_task(result[id], task, plan, first) and result[id].started is none
    }
  }

  crews = Names("crew", plan.crews.map(crew => crew.name))
  programs = Names("program", plan.programs.map(program => program.name))
  task_names = Names("task", plan.tasks.map(task => task.name))
  var tasks = List<Task>()
  for task in plan.tasks {
    if task.days == 0 and not task.crews.is_empty() {
      refuse(:bad_plan, "{task.name} takes no days, so it can't need crews")
    }

    numbered = Task {
      program: programs.position(task.program, task.name),
      days: task.days,
      needs: needs_of(task, crews),
      after: task_names.positions_of(task.after, task.name),
      permit: permit_day(first, task.permit),
    }

    prove meaning.is_same_task(numbered, task, plan, first)
    tasks.push(numbered)
  }

  tasks
}

fn needs_of(task: plan.Task, crews: Names) -> List<Need> {
  claim if succeeds {
    result.size == task.crews.size and every i, entry in task.crews.entry_list() {
      crews.positions.get(entry.key) == result[i].crew and result[i].count == entry.value
    }
  }

  var needs = List<Need>()
  for entry in task.crews.entry_list() {
    needs.push(Need { crew: crews.position(entry.key, task.name), count: entry.value })
  }

  needs
}

// A permit that came before day 0 holds nothing back, just like one that isn't needed.
fn permit_day(first: Date, permit: Date?) -> Day {
  claim result == max(meaning.day_of(first, permit else first), 0)

  if permit is some(date) and date > first { time.days_between(first, date) } else { 0 }
}

fn dependency_order(plan: Plan, tasks: [Task]) -> List<TaskId> {
  prerequisites = graph.Graph.of(tasks, (edges, task) => {
    for prerequisite in task.after { edges.add(prerequisite) }
  })

  order = prerequisites.reverse_toposort() catch cycle {
    names = cycle.nodes.map(id => Text(plan.tasks[id].name)).join(", ")
    refuse(:bad_plan, "these tasks wait for each other in a circle: {names}")
  }

  order.map(id => TaskId(id))
}

// The position of each name in one of the plan's lists.
type Names { kind: Text, positions: Map<Name, Size> }

fn Names.new(kind: Str, names: [Name]) -> Names {
  claim if succeeds {
    every position, name in names { result.positions.get(name) == position }
      and every name, position in result.positions { names.get(position) == name }
  }

  var positions = Map<Name, Size>()
  for position, name in names {
    if positions.has(name) { refuse(:bad_plan, "there are two {kind}s named {name}") }
    positions[name] = position
  }

  Names { kind, positions }
}

fn Names.position(self, name: Name, used_by: Name) -> Size {
  @positions.get(name)
    else refuse(:bad_plan, "{used_by} names the {@kind} {name}, which isn't in the plan")
}

fn Names.positions_of(self, names: [Name], used_by: Name) -> List<Size> {
  claim if succeeds {
    result.size == names.size and every i, name in names { @positions.get(name) == result[i] }
  }

  var found = List<Size>()
  for name in names { found.push(@position(name, used_by)) }
  found
}
