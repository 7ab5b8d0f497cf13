// Runs the search for one plan, a short slice at a time, and keeps its best result as a Scenario.
import ./board { NoRoom }
import ./changes { Change }
import ./closures
import ./meaning
import ./plan { Name, Plan }
import ./problem { Problem, TaskId }
import ./refusal { Refusal, refuse }
import ./resolve { first_date, horizon, resolve, resolve_changed }
import ./scenario { Resolved, Scenario }
import ./search { Opening, Search }
import ./started

pub const default_seed: u64 = 0

// A plan before its first schedule. It may still be looking for an order of work that fits.
pub type Draft { pub readonly resolved: Resolved, opening: Opening, is_direct: Bool = false }

// `baseline` is the scenario that this plan replaces. Its order is the first guess.
pub fn Draft.new(given: Frozen<Plan>, seed: u64 = default_seed, baseline: Scenario? = none) -> Draft
    fails Refusal {
  claim if succeeds { closures.only_makes_up(given, result.resolved.plan) }
  claim if succeeds and baseline is none { scenario.only_lists_work(given, result.resolved.plan) }

  (plan, problem) = match baseline {
    some(saved) => resolve_changed(given, saved.plan)
    none => (given, Frozen.of(resolve(given)))
  }

  any_order(Resolved(plan, problem), seed, baseline.map(known => starts_in(known, plan)))
}

fn any_order(resolved: Resolved, seed: u64, take like: List<Int>?) -> Draft fails Refusal {
  claim if succeeds { identical(result.resolved, resolved) }

  opening = search.open(resolved.problem, seed, like) catch NoRoom(no_room) {
    refuse(:no_room, no_room_for(resolved.plan, no_room.task))
  }

  Draft { resolved, opening }
}

// Has the order of work of `saved`, unless that doesn't fit.
pub fn Draft.saved_order_first(resolved: Resolved, saved: Scenario, seed: u64) -> Draft
    fails Refusal {
  claim if succeeds { identical(result.resolved, resolved) }

  starts = starts_in(saved, resolved.plan)
  direct =
    Search.in_order(resolved.problem, seed, starts) else return any_order(resolved, seed, starts)
  Draft { resolved, opening: :found(direct), is_direct: true }
}

fn no_room_for(plan: Plan, task: TaskId) -> Text {
  "found no room for {plan.tasks[task].name} within 30 years of {first_date(plan)}"
}

// The day on which each of the plan's tasks starts in another scenario. New tasks come last.
fn starts_in(known: Scenario, plan: Plan) -> List<Int> {
  var starts = Map<Name, Int>()
  for id, task in known.plan.tasks { starts[task.name] = known.schedule.bookings[id].start }
  plan.tasks.map(task => starts.get(task.name) else horizon)
}

// Tries changes to `from`, which is the saved plan or that plan on a later day.
pub fn Draft.for_trial(saved: Scenario, from: Plan, to_try: [Change], seed: u64) -> Draft
    fails Refusal {
  require from.lists_started_work()
  proved require meaning.has_unique_task_names(from.tasks)
  claim if succeeds {
    changes.lacks_just_dropped(result.resolved.plan.tasks, from.tasks, to_try)
  }

  // No change that can be tried moves started work, or alters what's left of it but by a closure.
  claim if succeeds {
    result.resolved.plan.today == from.today and started.keeps_work(from, result.resolved.plan)
  }

  changed = changes.apply(from, to_try)
  spec given = changed.tasks
  (plan, problem) = resolve_changed(changed, from)
  resolved = Resolved(plan, problem)

  // Making up lost days and listing work both leave each task in its place.
  prove every id, task in given {
    task.started is none
      or task.work is none
      or started.is_same_work(task, resolved.plan.tasks[id], resolved.plan)
  }

  Draft.saved_order_first(resolved, saved, seed)
}

// The rounds that it has spent on looking for an order, or none if it has one.
pub fn Draft.rounds_in_vain(self) -> Size? {
  if @opening is :looking(room) { room.rounds } else { none }
}

// Looks until an order fits, or for a few milliseconds' worth of rounds.
pub fn Draft.continued(self, last_round: Size) -> Draft {
  claim identical(result.resolved, @resolved)

  :looking(room) = @opening else return self
  problem = @resolved.problem
  Draft { ..self, opening: room.continued(problem, slice_end(problem, room.rounds, last_round)) }
}

fn slice_end(problem: Problem, rounds: Size, last_round: Size) -> Size {
  min(rounds + (20_000 / (problem.tasks.size + 1)).clamp(1, 100), last_round)
}

// `step` counts the improvements on the first schedule. In a trial, that's the `direct` one, which
// has the changed plan in the saved order of work, unless that order doesn't fit.
pub type Planner {
  pub readonly best: Scenario,
  pub readonly cost: Int,
  pub readonly step: Size = 0,
  pub readonly direct: Scenario? = none,
  search: Search,
}
  claim @cost == @best.cost()

// Gives up if the draft has no order yet.
pub fn Planner.new(draft: Draft) -> Planner fails Refusal {
  claim if succeeds { identical(result.best.plan, draft.resolved.plan) }

  match draft.opening {
    :found(search) => {
      best = draft.resolved.scheduled(search.starts())
      Planner { best, cost: best.cost(), direct: if draft.is_direct { best } else { none }, search }
    }
    :looking(room) => {
      failure = no_room_for(draft.resolved.plan, room.crowded_out)
      rounds = room.rounds.with_noun("round", "rounds")
      refuse(:no_room, "{failure} after {rounds}, but more effort may find a schedule")
    }
  }
}

pub fn Planner.rounds(self) -> Size { @search.rounds }

// It has the same schedule as before, or else a cheaper one for the same plan.
pub spec fn Planner.follows(self, before: Planner) -> Bool {
  if @step == before.step {
    identical(@best, before.best)
  } else {
    @step == before.step + 1 and identical(@best.plan, before.best.plan) and @cost < before.cost
  }
}

// Searches until the next improvement, or for a few milliseconds' worth of rounds.
pub fn Planner.continued(self, last_round: Size) -> Planner {
  claim result.follows(self)

  problem = @best.schedule.problem
  var search = @search
  search.improve(problem, slice_end(problem, search.rounds, last_round))
  if search.cost() == @search.cost() { return Planner { ..self, search } }

  // The search works out its costs from dates that haven't been checked.
  best = @best.rescheduled(search.starts())
  cost = best.cost()
  if cost >= @cost { panic("the search's improvement costs no less") }
  Planner { best, cost, step: @step + 1, direct: @direct, search }
}
