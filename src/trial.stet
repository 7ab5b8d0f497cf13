// Searches for a schedule for a saved plan with an update and some changes, and saves nothing.
import format { Flat }
import server/saved_state
import ./changes { drops, lacks_just_dropped }
import ./draft { Draft }
import ./memory { Admission }
import ./offload { compute }
import ./plan { Name, Plan }
import ./protocol { BeginTrial }
import ./refusal { Refusal }
import ./runner { Outcome, Runner, best_so_far }
import ./scenario { Resolved, Scenario }
import ./session { Loaded, Session, Trial }
import ./started
import ./update

pub fn run(runner: Runner, loaded: Loaded, call: BeginTrial, admission: Admission) -> Outcome {
  // **Trials.** A trial never touches the saved plans.
  claim never uses saved_state.Store

  // Each of its schedules keeps the started work, and remembers which revision it began from.
  claim before Session.keep_trial(_, kept) {
    kept.revision == loaded.revision
      and started.is_allowed_in_trial(
        loaded.scenario.plan,
        kept.scenario.plan,
        call.progress else [],
      )
  }

  // **Drops.** It has every saved task but those that it drops, which aren't in `held` either.
  claim before Session.keep_trial(_, kept) {
    lacks_just_dropped(kept.scenario.plan.tasks, loaded.scenario.plan.tasks, call.changes)
  }

  claim if succeeds and result.held is some(names) {
    names.all(name => not drops(call.changes, name))
  }

  Loaded { revision, scenario: baseline } = loaded
  (draft, held) = begin_trial(runner, baseline, call)
  first = runner.first_schedule(draft)
  admission.check_again()
  (last, ended_by) = runner.improve(first, planner => {
    step = planner.step
    Session.keep_trial(runner.id, Trial { name: call.name, revision, step, scenario: planner.best })
    Session.post(protocol.improved(runner.id, best_so_far(planner, baseline)))
  })

  Outcome { revision, ended_by, best: Flat(best_so_far(last, baseline)), held }
}

// Advances as the call asks, and then applies its changes. Also returns the held tasks that remain.
fn begin_trial(runner: Runner, saved: Scenario, call: BeginTrial) -> (Draft, List<Name>?)
    fails Refusal {
  claim if succeeds {
    started.is_allowed_in_trial(saved.plan, result.0.resolved.plan, call.progress else [])
  }

  claim if succeeds {
    lacks_just_dropped(result.0.resolved.plan.tasks, saved.plan.tasks, call.changes)
  }

  claim if succeeds and result.1 is some(names) { names.all(name => not drops(call.changes, name)) }

  (later, held) = updated_plan(runner, saved, call)
  draft = compute(() => with_changes(saved, later, call))
  (draft, held.map(names => still_in(draft.resolved.plan, names)))
}

// It has the same tasks, and its started work differs only by the call's reports.
spec fn is_update_of(saved: Plan, later: Plan, call: BeginTrial) -> Bool {
  opaque
  later.today >= saved.today
    and every id, task in saved.tasks { later.tasks.get(id)?.name == task.name }
    and started.is_allowed_in_update(saved, later, call.progress else [])
}

fn with_changes(saved: Scenario, later: Resolved, call: BeginTrial) -> Draft fails Refusal {
  claim if succeeds and is_update_of(saved.plan, later.plan, call) {
    started.is_allowed_in_trial(saved.plan, result.resolved.plan, call.progress else [])
      and lacks_just_dropped(result.resolved.plan.tasks, saved.plan.tasks, call.changes)
  }

  Draft.for_trial(saved, later.plan, call.changes, call.effort.seed)
}

fn still_in(plan: Plan, names: [Name]) -> List<Name> {
  claim every name in result { plan.tasks.any(task => task.name == name) }

  kept = plan.task_ids()
  names.filter(name => kept.has(name))
}

// The plan that a trial's changes apply to, and the tasks that its progress holds.
fn updated_plan(runner: Runner, saved: Scenario, call: BeginTrial) -> (Resolved, List<Name>?)
    fails Refusal {
  claim if succeeds { is_update_of(saved.plan, result.0.plan, call) }

  reports = call.progress else {
    today = call.today else return (saved.resolved(), none)
    return (compute(() => update.advance(saved, today, none)).scenario.resolved(), none)
  }

  (updated, held) =
    compute(() => update.with_reports(saved, call.today else saved.plan.today, reports))

  // Changes can't rescue an update that has no room by itself.
  if not call.changes.is_empty() {
    alone = compute(() => Draft.saved_order_first(updated, saved, runner.effort.seed))
    _ = runner.first_schedule(alone)
  }

  (updated, held)
}
