// Checks that a plan makes sense, and turns its names and dates into a Problem's numbers.
import graph
import time { Date }
import ./calendar
import ./plan { Name, Plan }
import ./problem { Day, Need, Problem, Task, TaskId }
import ./refusal { refuse }
import ./started

pub const horizon = 10_958        // 30 years
const max_working_days = 250_000  // of all of a plan's tasks together
const max_prerequisites = 100_000

// The date of day 0, which is today unless work started earlier.
pub fn first_date(plan: Plan) -> Date {
  var first = plan.today
  for task in plan.tasks {
    if task.started is some(date) and date < first { first = date }
  }

  first
}

pub fn resolve(plan: Plan) -> Problem {
  first = first_date(plan)
  if first.plus_days(horizon) is none { refuse(:bad_plan, "{first} is too far in the future") }
  today = time.days_between(first, plan.today)
  if today >= horizon {
    refuse(:bad_plan, "the plan's work began more than 30 years ago")
  }

  if plan.tasks.sum(task => task.days) > max_working_days {
    refuse(:bad_plan, "a plan can't have more than {max_working_days} working days in all")
  }

  if plan.tasks.sum(task => task.after.size) > max_prerequisites {
    refuse(:bad_plan, "a plan can't have more than {max_prerequisites} prerequisites in all")
  }

  crews = Names("crew", plan.crews.map(crew => crew.name))
  programs = Names("program", plan.programs.map(program => program.name))
  task_names = Names("task", plan.tasks.map(task => task.name))
  tasks = plan.tasks.map(task => {
    if task.days == 0 and not task.crews.is_empty() {
      refuse(:bad_plan, "{task.name} takes no days, so it can't need crews")
    }

    Task {
      program: programs.position(task.program, task.name),
      days: task.days,
      needs: task.crews.map((crew, count) => Need { crew: crews.position(crew, task.name), count }),
      after: task.after.map(name => task_names.position(name, task.name)),
      permit: permit_day(first, task.permit),
    }
  })

  var problem = Problem {
    today,
    horizon,
    on_duty: plan.crews.map(crew => calendar.crews_by_day(crew, first.day_number(), horizon)),
    priorities: plan.programs.map(program => Int(program.priority)),
    order: dependency_order(plan, tasks),
    tasks,
  }

  started.pin(edit problem, plan, first)
  problem
}

// A permit that came before day 0 holds nothing back, just like one that isn't needed.
fn permit_day(first: Date, permit: Date?) -> Day {
  if permit is some(date) and date > first { time.days_between(first, date) } else { 0 }
}

fn dependency_order(plan: Plan, tasks: [Task]) -> List<TaskId> {
  prerequisites = graph.Graph.of(tasks, (edges, task) => {
    for prerequisite in task.after { edges.add(prerequisite) }
  })

  order = prerequisites.reverse_toposort() catch cycle {
    names = cycle.nodes.map(id => Text(plan.tasks[id].name)).join(", ")
    refuse(:bad_plan, "these tasks wait for each other in a circle: {names}")
  }

  order.map(id => TaskId(id))
}

// The position of each name in one of the plan's lists.
type Names { kind: Text, positions: Map<Name, Size> }

fn Names.new(kind: Str, names: [Name]) -> Names {
  var positions = Map<Name, Size>()
  for position, name in names {
    if positions.has(name) { refuse(:bad_plan, "there are two {kind}s named {name}") }
    positions[name] = position
  }

  Names { kind, positions }
}

fn Names.position(self, name: Name, used_by: Name) -> Size {
  @positions.get(name)
    else refuse(:bad_plan, "{used_by} names the {@kind} {name}, which isn't in the plan")
}
