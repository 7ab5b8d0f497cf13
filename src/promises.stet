// The spec's rules, proved of every Scenario in its plan's own names and dates. A day here is a
// date's `day_number()`, and a task's id is its position in the plan.
import ./calendar { on_duty }
import ./meaning { lists_by_date }
import ./plan { Name, covers, needed }
import ./problem { CrewId, Need, TaskId }
import ./scenario { Scenario }
import ./schedule { at_work, crews_used }
import ./started { all_keep_past_days }

// **Prerequisites.** No task starts before all that it comes after is done, or before its permit.
pub proof fn waits_for_prerequisites(scenario: Scenario, id: TaskId) {
  require id < scenario.plan.tasks.size

  spec task = scenario.plan.tasks[id]
  claim every name in task.after { scenario.plan.tasks.any(before => before.name == name) }
  claim every before, earlier in scenario.plan.tasks {
    if task.after.has(earlier.name) { scenario.end(before) <= scenario.start(id) }
  }

  claim if task.permit is some(date) { date.day_number() <= scenario.start(id) }
}

// A task's start is its first working day, and its end is the day after its last.
pub proof fn works_from_start_to_end(scenario: Scenario, id: TaskId, day: Int) {
  require id < scenario.plan.tasks.size
  claim if scenario.works_on(id, day) { scenario.start(id) <= day < scenario.end(id) }
  claim if scenario.plan.tasks[id].days == 0 {
    scenario.start(id) == scenario.end(id)
  } else {
    scenario.works_on(id, scenario.start(id)) and scenario.works_on(id, scenario.end(id) - 1)
  }
}

// **Crews.** No day uses more crews than exist.
pub proof fn never_overbooks(scenario: Scenario, crew: CrewId, day: Int) {
  require crew < scenario.plan.crews.size
  claim in_use(scenario, scenario.plan.crews[crew].name, day)
    <= on_duty(scenario.plan.crews[crew], day)

  in_use_by_number(scenario, crew, day)
}

// So that rule leaves out no crew that a task needs.
pub proof fn needs_only_listed_crews(scenario: Scenario, id: TaskId) {
  require id < scenario.plan.tasks.size
  claim every name, _ in scenario.plan.tasks[id].crews {
    scenario.plan.crews.any(crew => crew.name == name)
  }
}

// **Pauses.** From its start to its end, a task works on just the days that have all its crews.
pub proof fn pauses_only_for_the_calendar(scenario: Scenario, id: TaskId, day: Int) {
  require id < scenario.plan.tasks.size, scenario.plan.tasks[id].started is none
  require scenario.start(id) <= day < scenario.end(id)
  claim scenario.works_on(id, day) == every crew in scenario.plan.crews {
    needed(scenario.plan.tasks[id], crew.name) <= on_duty(crew, day)
  }
}

// **Started work.** It's on just the days that the plan lists, and nothing else is before today.
pub proof fn keeps_listed_work(scenario: Scenario, id: TaskId, day: Int) {
  require id < scenario.plan.tasks.size

  spec task = scenario.plan.tasks[id]
  claim match task.started {
    some(date) => scenario.start(id) == date.day_number()
      and task.work is some(spans)
      and scenario.works_on(id, day) == covers(spans, day)
    none => scenario.start(id) >= scenario.plan.today.day_number()
  }

  if task.work is some(spans) {
    lists_by_date(spans, scenario.schedule.bookings[id].days, scenario.first, day)
  }
}

// Whatever else differs between two scenarios, if one's plan keeps the past of the other's, then
// its schedule has that work on the same days. Saves and trials are proved to keep it.
pub proof fn started_work_never_moves(before: Scenario, after: Scenario, id: TaskId, day: Int) {
  require all_keep_past_days(before.plan, after.plan)
  require id < before.plan.tasks.size, before.plan.tasks[id].started is not none

  spec name = before.plan.tasks[id].name
  claim after.plan.tasks.any(task => task.name == name)
  claim every kept, task in after.plan.tasks {
    if task.name == name {
      after.start(kept) == before.start(id)
        and if day < before.plan.today.day_number() {
          after.works_on(kept, day) == before.works_on(id, day)
        }
    }
  } by {
    keeps_listed_work(before, id, day)
    keeps_listed_work(after, kept, day)
  }
}

// The number of crews of this name that a task has at work on a day.
pub spec fn in_use_by(scenario: Scenario, id: Int, crew: Name, day: Int) -> Int {
  task = scenario.plan.tasks.get(id) else return 0
  if scenario.works_on(id, day) { needed(task, crew) } else { 0 }
}

pub spec fn in_use(scenario: Scenario, crew: Name, day: Int) -> Int {
  range_list(0, scenario.plan.tasks.size).sum(id => in_use_by(scenario, id, crew, day))
}

// A need that the scheduler knows by number is one that the plan has by name.
pub proof fn need_by_name(scenario: Scenario, id: TaskId, need: Need) {
  require id < scenario.plan.tasks.size, scenario.schedule.problem.tasks[id].needs.has(need)
  claim scenario.plan.crews.get(need.crew) is some(crew)
    and needed(scenario.plan.tasks[id], crew.name) == need.count
}

pub proof fn in_use_by_number(scenario: Scenario, crew: CrewId, day: Int) {
  require crew < scenario.plan.crews.size

  spec name = scenario.plan.crews[crew].name
  spec tasks = scenario.schedule.problem.tasks
  spec bookings = scenario.schedule.bookings
  spec offset = day - scenario.first.day_number()
  claim every id in 0..tasks.size {
    in_use_by(scenario, id, name, day) == crews_used(tasks, bookings, id, crew, offset)
  } by {
    needed_by_number(scenario, id, crew)
  }

  claim in_use(scenario, name, day) == at_work(tasks, bookings, crew, offset)
}

proof fn needed_by_number(scenario: Scenario, id: TaskId, crew: CrewId) {
  require id < scenario.plan.tasks.size, crew < scenario.plan.crews.size

  spec needs = scenario.schedule.problem.tasks[id].needs
  spec task = scenario.plan.tasks[id]
  spec name = scenario.plan.crews[crew].name
  claim needed(task, name) == needs.sum(need => if need.crew == crew { need.count } else { 0 })

  // The needs are the task's crews in the same order, so at most one of them is of this kind.
  entries = task.crews.entry_list()
  prove every i in 0..needs.size { (needs[i].crew == crew) == (entries[i].key == name) }
}
