// Takes a plan as far as its first schedule, or refuses it for having no room.
import ./board { NoRoom }
import ./changes { Change }
import ./closures
import ./meaning
import ./opening { Finding, in_any_order, in_given_order }
import ./plan { Name, Plan }
import ./planner { Planner, slice_end }
import ./problem { TaskId }
import ./refusal { Refusal, refuse }
import ./resolve { first_date, horizon, resolve, resolve_changed }
import ./scenario { Resolved, Scenario }
import ./started

pub const default_seed: u64 = 0

// A plan before its first schedule. It may still be looking for an order of work that fits.
pub type Draft { pub readonly resolved: Resolved, pub readonly order: Finding }

// `baseline` is the scenario that this plan replaces. Its order is the first guess.
pub fn Draft.new(given: Frozen<Plan>, seed: u64 = default_seed, baseline: Scenario? = none) -> Draft
    fails Refusal {
  claim if succeeds { closures.only_makes_up(given, result.resolved.plan) }
  claim if succeeds and baseline is none { scenario.only_lists_work(given, result.resolved.plan) }

  (plan, problem) = match baseline {
    some(saved) => resolve_changed(given, saved.plan)
    none => (given, Frozen.of(resolve(given)))
  }

  any_order(Resolved(plan, problem), seed, baseline.map(known => starts_in(known, plan)))
}

fn any_order(resolved: Resolved, seed: u64, take like: List<Int>?) -> Draft fails Refusal {
  claim if succeeds { identical(result.resolved, resolved) }

  order = in_any_order(resolved.problem, seed, like) catch NoRoom(no_room) {
    refuse(:no_room, no_room_for(resolved.plan, no_room.task))
  }

  Draft { resolved, order }
}

// Has the order of work of `saved`, unless that doesn't fit.
pub fn Draft.saved_order_first(resolved: Resolved, saved: Scenario, seed: u64) -> Draft
    fails Refusal {
  claim if succeeds { identical(result.resolved, resolved) }

  starts = starts_in(saved, resolved.plan)
  direct =
    in_given_order(resolved.problem, seed, starts) else return any_order(resolved, seed, starts)
  Draft { resolved, order: :found(direct) }
}

fn no_room_for(plan: Plan, task: TaskId) -> Text {
  "found no room for {plan.tasks[task].name} within 30 years of {first_date(plan)}"
}

// The day on which each of the plan's tasks starts in another scenario. New tasks come last.
fn starts_in(known: Scenario, plan: Plan) -> List<Int> {
  var starts = Map<Name, Int>()
  for id, task in known.plan.tasks { starts[task.name] = known.schedule.bookings[id].start }
  plan.tasks.map(task => starts.get(task.name) else horizon)
}

// Tries changes to `from`, which is the saved plan or that plan on a later day.
pub fn Draft.for_trial(saved: Scenario, from: Plan, to_try: [Change], seed: u64) -> Draft
    fails Refusal {
  require from.lists_started_work()
  proved require meaning.has_unique_task_names(from.tasks)
  claim if succeeds {
    changes.lacks_just_dropped(result.resolved.plan.tasks, from.tasks, to_try)
  }

  // No change that can be tried moves started work, or alters what's left of it but by a closure.
  claim if succeeds {
    result.resolved.plan.today == from.today
      and started.all_keep_days_but_for_closures(from, result.resolved.plan)
  }

  changed = changes.apply(from, to_try)
  spec given = changed.tasks
  (plan, problem) = resolve_changed(changed, from)
  resolved = Resolved(plan, problem)

  // Making up lost days and listing work both leave each task in its place.
  prove every id, task in given {
    task.started is none
      or task.work is none
      or started.keeps_days_but_for_closures(task, resolved.plan.tasks[id], resolved.plan)
  }

  Draft.saved_order_first(resolved, saved, seed)
}

// Looks until an order fits, or for a few milliseconds' worth of rounds.
pub fn Draft.look_further(self, last_round: Size) -> Draft {
  claim identical(result.resolved, @resolved)

  :looking(room) = @order else return self
  problem = @resolved.problem
  Draft { ..self, order: room.try_more(problem, slice_end(problem, room.rounds, last_round)) }
}

pub fn Draft.schedule_or_give_up(self) -> Planner fails Refusal {
  claim if succeeds { identical(result.best.plan, @resolved.plan) }

  match @order {
    :found(opening) => Planner(@resolved, opening)
    :looking(room) => {
      failure = no_room_for(@resolved.plan, room.crowded_out)
      rounds = room.rounds.with_noun("round", "rounds")
      refuse(:no_room, "{failure} after {rounds}, but more effort may find a schedule")
    }
  }
}
