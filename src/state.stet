// The saved plans.
import error
import time { Date }
import server/rules
import server/saved_state
import server/store
import ./plan { Name, Plan }
import ./refusal { Refusal, refuse }
import ./scenario { Scenario }
import ./started

const max_plans = 1_000

// Each save gets a number that no plan has had before.
pub type Revision = Int

// The rest of a schedule follows from the date on which each task starts.
pub data Saved { revision: Revision, plan: Frozen<Plan>, starts: List<Date> }

pub type State {
  plans: store.Table<Name, Saved> = store.Table(max_rows: max_plans),
  last_revision: Revision = 0,
}

pub State is store.Tables

pub const database = saved_state.Database<State>.new()

pub State is saved_state.Stored {
  // This runs after every change, and nothing is saved if a rule is broken.
  fn rules(before: State, after: State, edit tx: saved_state.Tx) {
    keeps_started_work = after.plans.all_changes(before.plans, (_, was, now) => match (was, now) {
      (some(earlier), some(later)) => started.moved_task(earlier.plan, later.plan) is none
      else => true
    })

    tx.guard_rule("work that has started never moves", keeps_started_work)

    has_new_revision = after.plans.all_changes(before.plans, (_, _, now) => {
      now is not some(later) or before.last_revision < later.revision <= after.last_revision
    })

    tx.guard_rule("every save has a new revision", has_new_revision)
  }
}

// `replaces` is the revision that the caller has seen, or none for a new plan.
fn State.check_revision(self, name: Name, replaces: Revision?) {
  claim succeeds == (@plans.get(name)?.revision == replaces)

  current = @plans.get(name)?.revision
  if current == replaces { return }
  revision = current else refuse(:missing, "there's no plan named {name}")
  refuse(:conflict, "{name} is at revision {revision}")
}

// Refuses a scenario that couldn't be saved now.
pub fn State.check_put(self, name: Name, replaces: Revision?, scenario: Scenario) fails Refusal {
  @check_revision(name, replaces)
  if @plans.get(name) is some(saved) {
    if started.moved_task(saved.plan, scenario.plan) is some(task) {
      refuse(:started, "{task} has started, so it has to stay in the plan with the same work")
    }
  } else if @plans.size() >= max_plans {
    refuse(:full, "the server already has {max_plans} plans")
  }
}

fn State.put(edit self, name: Name, replaces: Revision?, scenario: Scenario) -> Revision {
  // **Saves.** Nobody overwrites a revision that they haven't seen.
  claim if succeeds { (old @plans).get(name)?.revision == replaces }

  @check_put(name, replaces, scenario)
  @last_revision += 1
  starts = scenario.start_dates()
  @plans.put(name, Saved { revision: @last_revision, plan: scenario.plan, starts })
  @last_revision
}

fn State.remove(edit self, name: Name, revision: Revision) {
  claim if succeeds { (old @plans).get(name)?.revision == revision }

  @check_revision(name, revision)
  @plans.remove(name)
}

pub data Listing { name: Name, revision: Revision, today: Date }

pub fn list() -> List<Listing> {
  database.state().plans.all().map(row => {
    Listing { name: row.key(), revision: row.value().revision, today: row.value().plan.today }
  })
}

pub fn find(name: Name) -> Saved fails Refusal {
  database.state().plans.get(name) else refuse(:missing, "there's no plan named {name}")
}

// Returns once the plan is on disk.
pub fn save(name: Name, replaces: Revision?, scenario: Scenario) -> Revision fails Refusal {
  database.change(
    rules.no_caller(),
    (state, _) => state.put(name, replaces, scenario),
  ) catch error.Error(e) {
    refuse_unsaved(e)
  }
}

pub fn delete(name: Name, revision: Revision) fails Refusal {
  database.change(
    rules.no_caller(),
    (state, _) => state.remove(name, revision),
  ) catch error.Error(e) {
    refuse_unsaved(e)
  }
}

fn refuse_unsaved(failure: error.Error) -> never fails Refusal {
  Log.line("can't save a change: {failure}")
  if failure.had_no_effect() {
    refuse(:full, "the server can't save now, and nothing was changed")
  }

  refuse(:unsure, "the change may or may not have been saved")
}
