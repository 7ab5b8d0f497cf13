// Most of these tests break a rule in `State.rules` on purpose, which the calls never do.
import ./samples { drafted, march, two_surveys }

fn under_way() -> Scenario { drafted(two_surveys()).advanced(march(3)) }

// Whether the rules let this be written over a plan at revision 1 whose first survey has started.
fn is_allowed(revision: Revision, scenario: Scenario) -> Bool {
  allows(after => {
    after.last_revision = revision
    after.plans.put("capital", Saved {
      revision,
      plan: scenario.plan,
      starts: scenario.start_dates(),
    })
  })
}

fn allows(change: fn(edit State)) -> Bool {
  var before = State {}
  _ = before.put("capital", none, under_way())

  var after = copy before, tx = saved_state.fake_tx("", Moment.epoch())
  change(edit after)
  saved_state.run_rules(before, after, edit tx)
  tx.broken_rule is none
}

test "no write can move started work" {
  expect is_allowed(2, under_way().advanced(march(9)))
  expect not is_allowed(2, drafted(two_surveys()))
}

test "a write can change what's left of started work, but an upload can't" {
  var longer = copy under_way().plan.value
  (longer.tasks[2].days, longer.tasks[2].work) = (6, none)
  expect is_allowed(2, drafted(longer))

  var state = State {}
  _ = state.put("capital", none, under_way())
  expect state.check_upload("capital", 1, drafted(longer)) fails Refusal { code: :started, .. }
  expect state.check_upload("capital", 2, drafted(longer)) fails Refusal { code: :conflict, .. }
}

test "no write can set a plan's date back" {
  expect is_allowed(2, under_way())
  expect not is_allowed(2, drafted(two_surveys()).advanced(march(2)))
}

test "no write can reuse a revision" { expect not is_allowed(1, under_way().advanced(march(9))) }

test "no write can save started work without its days" {
  var unlisted = copy under_way().plan.value
  unlisted.tasks[2].work = none
  expect not allows(after => {
    after.last_revision = 2
    after.plans.put("other", Saved {
      revision: 2,
      plan: Frozen.of(unlisted),
      starts: under_way().start_dates(),
    })
  })
}

test "a delete can't free its revision" {
  expect allows(after => after.remove("capital", 1))
  expect not allows(after => {
    after.remove("capital", 1)
    after.last_revision = 0
  })
}

test "a full server refuses a new plan, but can still replace or delete one" {
  var state = State {}
  scenario = under_way()
  for i in 0..1_000 { _ = state.put("plan{i}", none, scenario) }
  expect state.put("extra", none, scenario) fails Refusal { code: :full, .. }
  expect state.put("plan0", 1, scenario) == 1_001
  state.remove("plan1", 2)
  expect state.put("extra", none, scenario) == 1_002
}
