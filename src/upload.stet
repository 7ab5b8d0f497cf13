// Searches for a schedule for a plan that a client has sent, and saves the best.
import format { Flat }
import ./closures { only_makes_up }
import ./draft { Draft }
import ./memory
import ./offload { compute }
import ./plan { Name, Plan }
import ./protocol
import ./runner { Outcome, Runner, best_so_far }
import ./scenario { only_lists_work }
import ./session { Session }
import ./state { Revision, database }

pub fn run(runner: Runner, name: Name, plan: Frozen<Plan>, replaces: Revision?) -> Outcome {
  // An upload is only confirmed once it has been saved, against the revision that the client gave.
  claim if succeeds {
    any state.save(key, seen, _, _) returned revision {
      key == name and seen == replaces and revision == result.revision
    }
  }

  // What's saved is a schedule of the plan that was uploaded. Only a replacement makes up days.
  claim before state.save(_, _, saved, _) {
    only_makes_up(plan, saved.plan) and (replaces is not none or only_lists_work(plan, saved.plan))
  }

  // It has been checked against the started work of the revision that it replaces.
  claim before state.save(_, _, saved, _) {
    last state.State.check_upload(_, key, seen, checked) returned _
      and key == name
      and seen == replaces
      and identical(saved.plan, checked.plan)
  }

  // An old file may have other faults that only come from its date, so that's checked first.
  database.state().check_date(name, replaces, plan.today)
  replaced = if replaces is none { none } else { state.get(name) }
  draft = compute(() => {
    baseline = replaced.map(saved => scenario.restore(saved.plan, saved.starts))
    Draft(plan, runner.effort.seed, baseline)
  })

  first = runner.first_schedule(draft)

  // The save only goes ahead over the revision that's checked here.
  database.state().check_upload(name, replaces, first.best)
  database.state().check_fits(name, first.best.plan, memory.PlansBudget(:upload))
  (last, ended_by) = runner.improve(first, planner => {
    Session.post(protocol.improved(runner.id, best_so_far(planner)))
  })

  revision = state.save(name, replaces, last.best, :upload)
  Outcome { revision, ended_by, best: Flat(best_so_far(last)) }
}
