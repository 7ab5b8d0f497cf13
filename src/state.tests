// These tests break each rule in `State.rules` on purpose, which the calls never do.
import ./samples { drafted, march, two_surveys }

fn under_way() -> Scenario { drafted(two_surveys()).advanced(march(3)) }

// Whether the rules let this be written over a plan at revision 1 whose first survey has started.
fn is_allowed(revision: Revision, scenario: Scenario) -> Bool {
  var before = State {}
  _ = before.put("capital", none, under_way())

  var after = copy before, tx = saved_state.fake_tx("", Moment.epoch())
  after.last_revision = revision
  after.plans.put("capital", Saved {
    revision,
    plan: scenario.plan,
    starts: scenario.start_dates(),
  })

  saved_state.run_rules(before, after, edit tx)
  tx.broken_rule is none
}

test "no write can move started work" {
  expect is_allowed(2, under_way().advanced(march(9)))
  expect not is_allowed(2, drafted(two_surveys()))
}

test "no write can reuse a revision" { expect not is_allowed(1, under_way().advanced(march(9))) }
