// What a client is told about a schedule.
import json { Json }
import time { Date }
import ./plan { Name, Span }
import ./scenario { Scenario }

// `date` is the first morning on which all the work that leads to it is done.
// In a trial or an advance with progress, `shift` is how many days later that is than in the saved
// plan. In a trial, `direct` is its shift in the direct schedule.
pub data Goal { name: Name, date: Date, shift: Int? = none, direct: Int? = none }

pub data Summary is Json { cost: Int, programs: List<Goal>, milestones: List<Goal> }

pub fn summary(scenario: Scenario) -> Summary {
  problem = scenario.schedule.problem
  ends = scenario.schedule.bookings.map(booking => booking.end)
  var programs = List<Goal>(), milestones = List<Goal>()
  for id, latest in problem.program_ends(ends) {
    end = latest else continue
    programs.push(Goal { name: scenario.plan.programs[id].name, date: scenario.date(end) })
  }

  for id, task in scenario.plan.tasks {
    if task.days == 0 {
      milestones.push(Goal { name: task.name, date: scenario.date(ends[id]) })
    }
  }

  Summary { cost: scenario.cost(), programs, milestones }
}

pub fn comparison(scenario: Scenario, baseline: Scenario, direct: Scenario?) -> Summary {
  var after = summary(scenario)
  before = summary(baseline)
  in_order = direct.map(each => summary(each))
  note_shifts(edit after.programs, before.programs, in_order?.programs else [])
  note_shifts(edit after.milestones, before.milestones, in_order?.milestones else [])
  after
}

fn note_shifts(edit goals: [Goal], before: [Goal], direct: [Goal]) {
  saved_dates = Map.of(before, goal => (goal.name, goal.date))
  direct_dates = Map.of(direct, goal => (goal.name, goal.date))
  for edit goal in goals {
    // A change of duration can turn a task into a milestone, which has nothing to be compared with.
    saved = saved_dates.get(goal.name) else continue
    goal.shift = time.days_between(saved, goal.date)
    goal.direct = direct_dates.get(goal.name).map(date => time.days_between(saved, date))
  }
}

pub data TaskDates is Json { name: Name, start: Date, work: List<Span> }

pub fn task_dates(scenario: Scenario) -> List<TaskDates> {
  // A client is shown every task, on just the dates that src/promises.stet is about.
  claim result.size == scenario.plan.tasks.size
  claim every id, row in result { shows_task(row, scenario, id) }

  var rows = List<TaskDates>()
  for id, task in scenario.plan.tasks {
    start = scenario.date(scenario.schedule.bookings[id].start)
    rows.push(TaskDates { name: task.name, start, work: scenario.work(id) })
  }

  rows
}

spec fn shows_task(row: TaskDates, scenario: Scenario, id: Int) -> Bool {
  task = scenario.plan.tasks.get(id) else return false
  row.name == task.name
    and row.start.day_number() == scenario.start(id)
    and row.work.sum(span => span.length()) == task.days
    and scenario.is_work_of(id, row.work)
}
