// The saved plans.
import error
import time { Date }
import server/rules
import server/saved_state
import server/store
import ./footprint { Footprint, Totals }
import ./memory { PlansBudget, PlansShare }
import ./plan { Name, Plan }
import ./refusal { Refusal, refuse }
import ./scenario { Scenario }
import ./started

const max_plans = 1_000

// Each save gets a number that no plan has had before.
pub type Revision = Int

// The rest of a schedule follows from the date on which each task starts.
pub data Saved { revision: Revision, plan: Frozen<Plan>, starts: List<Date> }

// These add up the plans' footprints, and put the plans in order of size.
data Sizes { totals: store.Index<Text>, scenario: store.Index<Int> }

Sizes is store.Indexes<Name, Saved> {
  fn add_keys(edit self, _name: Name, saved: Saved) {
    size = Footprint.of(saved.plan)
    @totals.add_amount("plan", size.plan)
    @totals.add_amount("growth", size.growth)
    @scenario.add(size.scenario())
  }
}

pub type State {
  plans: store.Table<Name, Saved, store.InMemory, Sizes> = store.Table(max_rows: max_plans),
  last_revision: Revision = 0,
}

pub State is store.Tables

pub const database = saved_state.Database<State>.new()

pub State is saved_state.Stored {
  // This runs after every change, and nothing is saved if a rule is broken.
  fn rules(before: State, after: State, edit tx: saved_state.Tx) {
    keeps_past_days = after.plans.all_changes(before.plans, (_, was, now) => match (was, now) {
      (some(earlier), some(later)) =>
        started.task_changed_in_the_past(earlier.plan, later.plan) is none
      else => true
    })

    kept_past_days = tx.keeps_rule("work that has started never moves", keeps_past_days)
    proved require kept_past_days

    lists_work = after.plans.all_changes(before.plans, (_, _, now) => {
      now is not some(later) or later.plan.lists_started_work()
    })

    kept_lists = tx.keeps_rule("a saved plan lists its started work", lists_work)
    proved require kept_lists

    keeps_date = after.plans.all_changes(before.plans, (_, was, now) => match (was, now) {
      (some(earlier), some(later)) => earlier.plan.today <= later.plan.today
      else => true
    })

    kept_date = tx.keeps_rule("a plan's date never goes back", keeps_date)
    proved require kept_date

    has_new_revision = after.plans.all_changes(before.plans, (_, _, now) => {
      now is not some(later) or before.last_revision < later.revision <= after.last_revision
    })

    kept_new_revision = tx.keeps_rule("every save has a new revision", has_new_revision)
    proved require kept_new_revision

    // Otherwise a delete could free a number, and a stale trial or cache would match the next save.
    kept_count =
      tx.keeps_rule("revisions never go back", before.last_revision <= after.last_revision)
    proved require kept_count
  }
}

// `replaces` is the revision that the caller has seen, or none for a new plan.
fn State.check_revision(self, name: Name, replaces: Revision?) {
  claim succeeds == (@plans.get(name)?.revision == replaces)

  current = @plans.get(name)?.revision
  if current == replaces { return }
  revision = current else refuse(:missing, "there's no plan named {name}")
  refuse(:conflict, "{name} is at revision {revision}")
}

// Refuses a plan that's dated before the one that's saved under its name.
pub fn State.check_date(self, name: Name, replaces: Revision?, today: Date) fails Refusal {
  saved = @plans.get(name) else return
  if today >= saved.plan.today { return }
  @check_revision(name, replaces)  // A wrong revision is a conflict, whatever the date.
  refuse(:bad_call, "{name} is already at {saved.plan.today}")
}

// Refuses a scenario that couldn't be saved now.
fn State.check_put(self, name: Name, replaces: Revision?, scenario: Scenario) fails Refusal {
  claim succeeds == match @plans.row(name) {
    some(saved) => replaces == saved.revision
      and saved.plan.today <= scenario.plan.today
      and started.task_changed_in_the_past(saved.plan, scenario.plan) is none
    none => replaces is none and @plans.size() < max_plans
  }

  @check_revision(name, replaces)
  @check_date(name, replaces, scenario.plan.today)
  if @plans.get(name) is some(saved) {
    if started.task_changed_in_the_past(saved.plan, scenario.plan) is some(task) {
      refuse_moved(task)
    }
  } else if @plans.size() >= max_plans {
    refuse(:full, "the server already has {max_plans} plans")
  }
}

// Refuses an upload that couldn't be saved now, or that changes what's left of started work in any
// way but by a closure.
pub fn State.check_upload(self, name: Name, replaces: Revision?, scenario: Scenario) fails Refusal {
  claim if succeeds and @plans.row(name) is some(saved) {
    replaces == saved.revision and started.all_keep_days_but_for_closures(saved.plan, scenario.plan)
  }

  @check_put(name, replaces, scenario)
  saved = @plans.get(name) else return
  if started.task_changed_beyond_closures(saved.plan, scenario) is some(task) { refuse_moved(task) }
}

pub fn State.footprints(self) -> Totals {
  largest = @plans.all_by(it => it.scenario).reversed().limit(1).values()
  Totals {
    plans: @plans.sum_by(it => it.totals, "plan"),
    growth: @plans.sum_by(it => it.totals, "growth"),
    largest_scenario: largest.sum(saved => Footprint.of(saved.plan).scenario()),
  }
}

// Refuses a plan if the budget has no room to save it under this name.
pub fn State.check_fits(self, name: Name, plan: Plan, budget: PlansBudget) fails Refusal {
  replaced = @plans.get(name).map(saved => Footprint.of(saved.plan))
  budget.check(@footprints(), Footprint.of(plan), replaced)
}

fn refuse_moved(task: Name) -> never fails Refusal {
  refuse(:started, "{task} has started, so it has to stay in the plan with the same work")
}

fn State.put(edit self, name: Name, replaces: Revision?, scenario: Scenario) -> Revision {
  // **Saves.** Nobody overwrites a revision that they haven't seen.
  claim if succeeds { (old @plans).get(name)?.revision == replaces }

  // It saves this plan and its start dates, and touches no other plan.
  claim if succeeds {
    @plans.row(name) is some(saved)
      and saved.revision == result
      and identical(saved.plan, scenario.plan)
      and saved.starts.size == scenario.plan.tasks.size
      and every id, date in saved.starts { date.day_number() == scenario.start(id) }
  }

  claim @plans.differs_only_at(old @plans, name)

  @check_put(name, replaces, scenario)
  @last_revision += 1
  starts = scenario.start_dates()
  @plans.put(name, Saved { revision: @last_revision, plan: scenario.plan, starts })
  @last_revision
}

fn State.remove(edit self, name: Name, revision: Revision) {
  claim succeeds == ((old @plans).get(name)?.revision == revision)
  claim if succeeds { @plans.row(name) is none }
  claim @plans.differs_only_at(old @plans, name)

  @check_revision(name, revision)
  @plans.remove(name)
}

pub data Listing { name: Name, revision: Revision, today: Date }

pub fn list() -> List<Listing> {
  database.state().plans.all().map(row => {
    Listing { name: row.key(), revision: row.value().revision, today: row.value().plan.today }
  })
}

pub fn get(name: Name) -> Saved? { database.state().plans.get(name) }

pub fn find(name: Name) -> Saved fails Refusal {
  get(name) else refuse(:missing, "there's no plan named {name}")
}

// Returns once the plan is on disk.
pub fn save(name: Name, replaces: Revision?, scenario: Scenario, share: PlansShare) -> Revision
    fails Refusal {
  claim if succeeds { saved_state.Database.change returned _ }
  claim before State.put(_, key, seen, saved) {
    key == name and seen == replaces and identical(saved, scenario)
  }

  budget = PlansBudget(share)
  database.change(rules.no_caller(), (state, _) => {
    state.check_revision(name, replaces)  // A wrong revision is a conflict, whatever the size.
    state.check_fits(name, scenario.plan, budget)
    state.put(name, replaces, scenario)
  }) catch error.Error(e) {
    refuse_unsaved(e)
  }
}

pub fn delete(name: Name, revision: Revision) fails Refusal {
  claim if succeeds { saved_state.Database.change returned _ }
  claim before State.remove(_, key, seen) { key == name and seen == revision }

  database.change(
    rules.no_caller(),
    (state, _) => state.remove(name, revision),
  ) catch error.Error(e) {
    refuse_unsaved(e)
  }
}

fn refuse_unsaved(failure: error.Error) -> never fails Refusal {
  Log.line("can't save a change: {failure}")
  if failure.had_no_effect() {
    refuse(:full, "the server can't save now, and nothing was changed")
  }

  refuse(:unsure, "the change may or may not have been saved")
}
