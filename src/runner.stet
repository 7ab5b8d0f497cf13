// Runs one call's search, a slice at a time, until its effort is spent or it's stopped.
import format { Flat }
import json { Json }
import tasks { Notify }
import ./draft { Draft }
import ./offload { compute }
import ./plan { Name }
import ./planner { Planner }
import ./protocol { CallId, Effort }
import ./refusal { Refusal, refuse_closing }
import ./scenario { Scenario }
import ./session { Session }
import ./state { Revision }
import ./views { Summary }

// Which limit ended a search.
pub type Ending = rounds | seconds | stop

// The body of an `improved` event.
pub data BestSoFar is Json { step: Size, round: Size, summary: Flat<Summary> }

// The body of a search's `done`.
pub data Outcome is Json {
  revision: Revision,
  ended_by: Ending,
  best: Flat<BestSoFar>,
  held: List<Name>? = none,
}

pub type Runner {
  pub readonly id: CallId,
  pub readonly effort: Effort,
  deadline: MonotonicTime,
  session_changed: Notify,
}

// The effort's seconds count from now.
pub fn Runner.new(id: CallId, effort: Effort, session_changed: Notify) -> Runner {
  deadline = Clock.monotonic() + Duration.from_seconds(effort.seconds)
  Runner { id, effort, deadline, session_changed }
}

// Returns none if the search may go on.
fn Runner.ending(self, rounds: Size) -> Ending? {
  if rounds >= @effort.rounds { return :rounds }
  if Session.should_stop(@id) { return :stop }
  if Clock.monotonic() >= @deadline { :seconds } else { none }
}

// Looks for an order of work that fits, for as long as the effort lasts.
pub fn Runner.first_schedule(self, take draft: Draft) -> Planner fails Refusal {
  claim if succeeds { identical(result.best.plan, (old draft).resolved.plan) }

  while draft.order is :looking(room) and @ending(room.rounds) is none {
    invariant identical(draft.resolved.plan, (old draft).resolved.plan)

    draft = compute(() => draft.look_further(@effort.rounds))
  }

  compute(() => draft.schedule_or_give_up())
}

// Calls `announce` for the first schedule, and for each improvement on it.
pub fn Runner.improve(self, take first: Planner, announce: fn(Planner)) -> (Planner, Ending) {
  // **Improvements.** Each costs less than the one before, and the last is the one that's kept.
  claim before tell(next, _) {
    not tell called or (last tell(previous, _) returned _ and next.cost < previous.cost)
  }

  claim if succeeds {
    last tell(told, _) returned _ and identical(told.best, result.0.best)
  }

  // Every schedule is for the same plan.
  claim before tell(next, _) { identical(next.best.plan, first.best.plan) }
  claim if succeeds { identical(result.0.best.plan, first.best.plan) }

  var planner = first, announced: Size? = none
  loop {
    invariant match announced {
      none => not tell called
      some(step) => last tell(told, _) returned _
        and if planner.step == step {
          identical(planner.best, told.best)
        } else {
          planner.cost < told.cost
        }
    }

    if announced != planner.step {
      // A client that reads slowly slows its own searches, and doesn't fill the server's memory.
      if not @session_changed.wait_until(() => not Session.has_output()) { refuse_closing() }
      tell(planner, announce)
      announced = planner.step
    }

    if @ending(planner.rounds()) is some(limit) { return (planner, limit) }
    planner = compute_slice(planner, @effort.rounds)
  }
}

fn compute_slice(planner: Planner, last_round: Size) -> Planner {
  claim if succeeds { result.follows(planner) }

  compute(() => planner.search_further(last_round))
}

// A claim can't name the calls of a parameter, so they go through here.
fn tell(planner: Planner, announce: fn(Planner)) { announce(planner) }

pub fn best_so_far(planner: Planner, baseline: Scenario? = none) -> BestSoFar {
  claim result.step == planner.step and result.summary.value.cost == planner.cost

  summary = match baseline {
    some(saved) => views.comparison(planner.best, saved, planner.direct)
    none => views.summary(planner.best)
  }

  BestSoFar { step: planner.step, round: planner.rounds(), summary: Flat(summary) }
}
