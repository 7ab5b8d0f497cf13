// Searches for a schedule for a saved plan with an update and some changes, and saves nothing.
import format { Flat }
import server/saved_state
import ./changes { drops, lacks_just_dropped }
import ./draft { Draft }
import ./memory { Admission }
import ./offload { compute }
import ./plan { Name, Plan }
import ./planner { Planner }
import ./protocol { BeginTrial }
import ./refusal { Refusal }
import ./runner { Outcome, Runner, best_so_far }
import ./scenario { Resolved, Scenario }
import ./session { Loaded, Session, Trial }
import ./started { is_allowed_in_trial }
import ./update { Update, is_update_of }

pub fn run(runner: Runner, loaded: Loaded, call: BeginTrial, admission: Admission) -> Outcome {
  // **Trials.** A trial never touches the saved plans.
  claim never uses saved_state.Store

  // Each of its schedules keeps the started work, and remembers which revision it began from.
  claim before Session.keep_trial(_, kept) {
    kept.revision == loaded.revision
      and is_allowed_in_trial(loaded.scenario.plan, kept.scenario.plan, call.progress else [])
  }

  // **Drops.** It has every saved task but those that it drops, which aren't in `held` either.
  claim before Session.keep_trial(_, kept) {
    lacks_just_dropped(kept.scenario.plan.tasks, loaded.scenario.plan.tasks, call.changes)
  }

  claim if succeeds and result.held is some(names) {
    names.all(name => not drops(call.changes, name))
  }

  Loaded { revision, scenario: baseline } = loaded
  (first, held) = begin(runner, baseline, call)
  admission.check_again()
  (last, ended_by) = runner.improve(first, planner => {
    step = planner.step
    Session.keep_trial(runner.id, Trial { name: call.name, revision, step, scenario: planner.best })
    Session.post(protocol.improved(runner.id, best_so_far(planner, baseline)))
  })

  Outcome { revision, ended_by, best: Flat(best_so_far(last, baseline)), held }
}

// Updates the plan as the call asks, and then applies its changes. Also returns the held tasks that
// remain.
fn begin(runner: Runner, saved: Scenario, call: BeginTrial) -> (Planner, List<Name>?)
    fails Refusal {
  claim if succeeds { is_trial_of(saved.plan, result.0.best.plan, call) }
  claim if succeeds and result.1 is some(names) { names.all(name => not drops(call.changes, name)) }

  update = update_for(saved, call)
  updated = update.resolved()
  if update is :reported(draft, held) {
    // It's scheduled by itself even if there are changes, since they can't rescue an update that
    // has no room.
    alone = runner.first_schedule(draft)
    if call.changes.is_empty() {
      proof update_is_a_trial(saved.plan, alone.best.plan, call)
      return (alone, held)
    }
  }

  changed = with_changes(saved, updated, call)
  first = runner.first_schedule(changed)
  (first, update.held().map(names => still_in(first.best.plan, names)))
}

fn update_for(saved: Scenario, call: BeginTrial) -> Update fails Refusal {
  claim if succeeds {
    is_update_of(saved.plan, result.resolved().plan, call.progress else [])
  }

  if call.today is none and call.progress is none { return :as_scheduled(saved) }
  compute(() => Update(saved, call.today else saved.plan.today, call.progress, call.effort.seed))
}

spec fn is_trial_of(saved: Plan, tried: Plan, call: BeginTrial) -> Bool {
  opaque
  is_allowed_in_trial(saved, tried, call.progress else [])
    and lacks_just_dropped(tried.tasks, saved.tasks, call.changes)
}

// An update keeps stricter rules than a trial has to.
proof fn update_is_a_trial(saved: Plan, updated: Plan, call: BeginTrial) {
  require is_update_of(saved, updated, call.progress else []), call.changes.is_empty()
  claim is_trial_of(saved, updated, call)
}

fn with_changes(saved: Scenario, updated: Resolved, call: BeginTrial) -> Draft fails Refusal {
  claim if succeeds and is_update_of(saved.plan, updated.plan, call.progress else []) {
    is_trial_of(saved.plan, result.resolved.plan, call)
  }

  draft = compute(() => Draft.for_trial(saved, updated.plan, call.changes, call.effort.seed))
  prove draft.resolved.plan.today == updated.plan.today
  prove lacks_just_dropped(draft.resolved.plan.tasks, updated.plan.tasks, call.changes)
  prove started.all_keep_days_but_for_closures(updated.plan, draft.resolved.plan)
  draft
}

fn still_in(plan: Plan, names: [Name]) -> List<Name> {
  claim every name in result { plan.tasks.any(task => task.name == name) }

  kept = plan.task_ids()
  names.filter(name => kept.has(name))
}
