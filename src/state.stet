// The saved plans.
import error
import time { Date }
import server/rules
import server/saved_state
import server/store
import ./plan { Name, Plan }
import ./refusal { Refusal, refuse }
import ./scenario { Scenario }

const max_plans = 1_000

// Each save gets a number that no plan has had before.
pub type Revision = Int

// The rest of a schedule follows from the date on which each task starts.
data Saved { revision: Revision, plan: Frozen<Plan>, starts: List<Date> }

pub type State {
  plans: store.Table<Name, Saved> = store.Table(max_rows: max_plans),
  last_revision: Revision = 0,
}

pub State is store.Tables

pub const database = saved_state.Database<State>.new()

pub State is saved_state.Stored {
  fn rules(_before: State, _after: State, edit _tx: saved_state.Tx) {}
}

fn State.put(edit self, name: Name, scenario: Scenario) -> Revision {
  if @plans.has(name) { refuse(:conflict, "there's already a plan named {name}") }
  if @plans.size() >= max_plans { refuse(:full, "the server already has {max_plans} plans") }
  @last_revision += 1
  @plans.put(name, Saved {
    revision: @last_revision,
    plan: scenario.plan,
    starts: scenario.start_dates(),
  })

  @last_revision
}

pub fn load(name: Name) -> (Revision, Scenario) fails Refusal {
  saved = database.state().plans.get(name) else refuse(:missing, "there's no plan named {name}")
  (saved.revision, scenario.restore(saved.plan, saved.starts))
}

// Returns once the plan is on disk.
pub fn save(name: Name, scenario: Scenario) -> Revision fails Refusal {
  database.change(rules.no_caller(), (state, _) => state.put(name, scenario)) catch error.Error(e) {
    refuse_unsaved(e)
  }
}

fn refuse_unsaved(failure: error.Error) -> never fails Refusal {
  Log.line("can't save a change: {failure}")
  if failure.had_no_effect() {
    refuse(:full, "the server can't save now, and nothing was changed")
  }

  refuse(:unsure, "the change may or may not have been saved")
}
