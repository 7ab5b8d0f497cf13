// Moves a saved plan on to a new date. `advance` and a trial agree because both begin with
// `Update.new`, which takes every step. They differ only in the seed that they give it, and in how
// long they go on looking if its draft has no order of work yet.
import time { Date }
import ./draft { Draft, default_seed }
import ./orders { order_of_work }
import ./plan { Name, Plan, covers }
import ./problem { Day, Problem, TaskId }
import ./progress
import ./promises
import ./refusal { Refusal, refuse }
import ./report { Report }
import ./resolve { resolve }
import ./scenario { Resolved, Scenario }
import ./started { is_allowed_in_update, keeps_all_days }

pub type Update =
  // No progress was given, so the saved schedule stands.
  | as_scheduled(Scenario)
  // The waiting tasks need new dates. `held` has the unreported ones that were to start before the
  // new date and haven't.
  | reported(draft: Draft, held: List<Name>)

pub fn Update.new(saved: Scenario, today: Date, reports: List<Report>?, seed: u64) -> Update
    fails Refusal {
  claim if succeeds { result.resolved().plan.today == today }

  // **Started work.** Its past stays, and so does the rest unless there's a report on it.
  claim if succeeds {
    is_update_of(saved.plan, result.resolved().plan, reports else [])
  }

  if today < saved.plan.today {
    refuse(:bad_call, "the plan is already at {saved.plan.today}")
  }

  given = reports else return :as_scheduled(without_reports(saved, today))
  (updated, held) = with_reports(saved, today, given)
  :reported(Draft.saved_order_first(updated, saved, seed), held)
}

pub fn Update.resolved(self) -> Resolved {
  match self {
    :as_scheduled(scenario) => scenario.resolved()
    :reported(draft, _) => draft.resolved
  }
}

pub fn Update.held(self) -> List<Name>? {
  if self is :reported(_, held) { held } else { none }
}

// It has the same tasks, and its started work differs only by the reports.
pub spec fn is_update_of(saved: Plan, later: Plan, reports: [Report]) -> Bool {
  opaque
  later.today >= saved.today
    and every id, task in saved.tasks { later.tasks.get(id)?.name == task.name }
    and is_allowed_in_update(saved, later, reports)
}

pub data Advanced { scenario: Scenario, held: List<Name>? }

// An update with the default seed, and no rounds of looking.
pub fn advance(saved: Scenario, today: Date, reports: List<Report>?) -> Advanced fails Refusal {
  claim if succeeds {
    result.scenario.plan.today == today
      and is_update_of(saved.plan, result.scenario.plan, reports else [])
  }

  update = Update(saved, today, reports, default_seed)
  scenario = match update {
    :as_scheduled(later) => later
    :reported(draft, _) => draft.schedule_or_give_up().best
  }

  Advanced { scenario, held: update.held() }
}

fn without_reports(saved: Scenario, today: Date) -> Scenario fails Refusal {
  require today >= saved.plan.today
  claim if succeeds {
    result.plan.today == today and is_update_of(saved.plan, result.plan, [])
  }

  later = saved.advanced(today)
  prove every id, task in saved.plan.tasks {
    task.started is none or keeps_all_days(task, later.plan.tasks[id])
  } by {
    prove if task.started is not none and task.work is some(spans) {
      saved.is_work_of(id, spans) and task.started?.day_number() == saved.start(id)
    } by {
      prove every day: Int {
        if task.work is some(spans) { covers(spans, day) == saved.works_on(id, day) }
      } by {
        promises.keeps_listed_work(saved, id, day)
      }
    }
  }

  later
}

// The plan on the new date, before its waiting tasks are scheduled. Also returns those that are
// held.
fn with_reports(saved: Scenario, today: Date, given: [Report]) -> (Resolved, List<Name>)
    fails Refusal {
  require today >= saved.plan.today
  claim if succeeds {
    result.0.plan.today == today and is_update_of(saved.plan, result.0.plan, given)
  }

  reports = report.by_task(saved.plan, given)
  var plan = progress.apply(saved, today, reports)
  start_unreported(edit plan, saved, reports)

  var held = List<Name>()
  for id, start in saved.start_dates() {
    task = plan.tasks[id]
    if reports[id] is none and task.started is none and start < today { held.push(task.name) }
  }

  problem = Frozen.of(resolve(plan))
  (Resolved(Frozen.of(plan), problem), held)
}

// Starts the unreported tasks that could go ahead as scheduled, and passes the milestones that were
// reached. The days here are those of `saved`.
fn start_unreported(edit plan: Plan, saved: Scenario, reports: [Report?]) {
  claim plan.today == (old plan).today and plan.tasks.size == (old plan).tasks.size
  claim every id, task in (old plan).tasks { plan.tasks[id].name == task.name }
  claim every id, task in (old plan).tasks {
    task.started is none or identical(plan.tasks[id], task)
  }

  problem = saved.schedule.problem
  bookings = saved.schedule.bookings
  today: Day = time.days_between(saved.first, plan.today)
  var underway = Underway(saved, plan)
  for id in order_of_work(problem, bookings.map(booking => Int(booking.start))) {
    if plan.tasks[id].started is not none or reports[id] is not none { continue }
    task = problem.tasks[id]
    ready = problem.ready_day(task, underway.ends)
    (start, end) = if task.days == 0 {
      (ready, ready)
    } else {
      (bookings[id].start, bookings[id].end)
    }

    if start < ready or start >= today or not underway.has_room(id, bookings[id].days) { continue }
    underway.book(id, bookings[id].days, end)
    plan.tasks[id].started = saved.date(start)
    plan.tasks[id].work = saved.work(id)
  }
}

// The crews that started work leaves free, and when each task ends. One that hasn't started is
// given the new date, so that nothing can follow it before then.
type Underway { problem: Frozen<Problem>, free: List<List<Int>>, ends: List<Day> }

fn Underway.new(saved: Scenario, plan: Plan) -> Underway {
  problem = saved.schedule.problem
  ends = List<Day>.filled(plan.tasks.size, time.days_between(saved.first, plan.today))
  var underway = Underway { problem, free: problem.on_duty, ends }
  for id, task in plan.tasks {
    var end = time.days_between(saved.first, task.started else continue), days = List<Day>()
    for span in task.work else [] {
      end = time.days_between(saved.first, span.through) + 1

      // A report may have days that the saved schedule doesn't reach, and so can't want.
      from = max(time.days_between(saved.first, span.from), problem.today)
      for day in from..min(end, problem.horizon) { days.push(day) }
    }

    underway.book(id, days, max(end, problem.today))
  }

  underway
}

fn Underway.has_room(self, id: TaskId, days: [Day]) -> Bool {
  @problem.tasks[id].needs.all(need => days.all(day => @free[need.crew][day] >= need.count))
}

fn Underway.book(edit self, id: TaskId, days: [Day], end: Day) {
  for need in @problem.tasks[id].needs {
    for day in days { @free[need.crew][day] -= need.count }
  }

  @ends[id] = end
}
