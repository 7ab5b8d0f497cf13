// Runs the search for one plan, a short slice at a time, and keeps its best result as a Scenario.
import ./board { Board, NoRoom }
import ./changes { Change }
import ./closures
import ./meaning
import ./plan { Name, Plan }
import ./problem { Problem }
import ./refusal { Refusal, refuse }
import ./resolve { first_date, horizon, resolve, resolve_changed }
import ./scenario { Scenario }
import ./search { Search, order_of_work }
import ./started

// `step` counts the improvements on the first schedule. In a trial, that's the `direct` one, which
// has the changed plan in the saved order of work, unless that order doesn't fit.
pub type Planner {
  pub readonly best: Scenario,
  pub readonly cost: Int,
  pub readonly step: Size = 0,
  pub readonly direct: Scenario? = none,
  search: Search,
}
  claim @cost == @best.cost()

// `baseline` is the scenario that this plan replaces. Its order is the first guess.
pub fn Planner.new(given: Frozen<Plan>, seed: u64 = 0, baseline: Scenario? = none) -> Planner
    fails Refusal {
  claim if succeeds { closures.only_makes_up(given, result.best.plan) }
  claim if succeeds and baseline is none { scenario.only_lists_work(given, result.best.plan) }

  (plan, problem) = match baseline {
    some(saved) => resolve_changed(given, saved.plan)
    none => (given, Frozen.of(resolve(given)))
  }

  search = any_order(plan, problem, seed, baseline.map(known => starts_in(known, plan)))
  best = scenario.checked(plan, problem, search.starts())
  Planner { best, cost: best.cost(), search }
}

fn any_order(plan: Plan, problem: Problem, seed: u64, take like: List<Int>?) -> Search {
  Search(problem, seed, like) catch NoRoom(no_room) { refuse_room(plan, no_room) }
}

// The plan in the order of work that `saved` has, with no search for another.
pub fn in_saved_order(plan: Frozen<Plan>, saved: Scenario) -> Scenario fails Refusal {
  claim if succeeds { scenario.only_lists_work(plan, result.plan) }

  problem = Frozen.of(resolve(plan))
  var board = Board(problem)
  order = order_of_work(problem, starts_in(saved, plan))
  dates = board.shift_earlier(order) catch NoRoom(no_room) { refuse_room(plan, no_room) }
  scenario.checked(plan, problem, dates.starts)
}

fn refuse_room(plan: Plan, no_room: NoRoom) -> never fails Refusal {
  name = plan.tasks[no_room.task].name
  refuse(:no_room, "found no room for {name} within 30 years of {first_date(plan)}")
}

// The day on which each of the plan's tasks starts in another scenario. New tasks come last.
fn starts_in(known: Scenario, plan: Plan) -> List<Int> {
  var starts = Map<Name, Int>()
  for id, task in known.plan.tasks { starts[task.name] = known.schedule.bookings[id].start }
  plan.tasks.map(task => starts.get(task.name) else horizon)
}

// Tries changes to `from`, which is the saved plan or that plan on a later day.
pub fn Planner.for_trial(saved: Scenario, from: Plan, to_try: [Change], seed: u64) -> Planner
    fails Refusal {
  require from.lists_started_work()
  proved require meaning.has_unique_task_names(from.tasks)
  claim if succeeds {
    changes.lacks_just_dropped(result.best.plan.tasks, from.tasks, to_try)
  }

  // No change that can be tried moves started work, or alters what's left of it but by a closure.
  claim if succeeds {
    result.best.plan.today == from.today and started.keeps_work(from, result.best.plan)
  }

  changed = changes.apply(from, to_try)
  spec given = changed.tasks
  (plan, problem) = resolve_changed(changed, from)
  saved_starts = starts_in(saved, plan)
  in_order = Search.in_order(problem, seed, saved_starts)
  is_direct = in_order is not none
  search = in_order else any_order(plan, problem, seed, saved_starts)
  best = scenario.checked(plan, problem, search.starts())

  // Making up lost days and listing work both leave each task in its place.
  prove every id, task in given {
    task.started is none
      or task.work is none
      or started.is_same_work(task, best.plan.tasks[id], best.plan)
  }

  Planner { best, cost: best.cost(), direct: if is_direct { best } else { none }, search }
}

pub fn Planner.rounds(self) -> Size { @search.rounds }

// It has the same schedule as before, or else a cheaper one for the same plan.
pub spec fn Planner.follows(self, before: Planner) -> Bool {
  if @step == before.step {
    identical(@best, before.best)
  } else {
    @step == before.step + 1 and identical(@best.plan, before.best.plan) and @cost < before.cost
  }
}

// Searches until the next improvement, or for a few milliseconds' worth of rounds.
pub fn Planner.continued(self, last_round: Size) -> Planner {
  claim result.follows(self)

  problem = @best.schedule.problem
  slice = (20_000 / (problem.tasks.size + 1)).clamp(1, 100)
  var search = @search
  search.improve(problem, min(search.rounds + slice, last_round))
  if search.cost() == @search.cost() { return Planner { ..self, search } }

  // The search works out its costs from dates that haven't been checked.
  best = @best.rescheduled(search.starts())
  cost = best.cost()
  if cost >= @cost { panic("the search's improvement costs no less") }
  Planner { best, cost, step: @step + 1, direct: @direct, search }
}
