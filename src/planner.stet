// Runs the search for one plan, a short slice at a time, and keeps its best result as a Scenario.
import ./board { Board }
import ./opening { Opening }
import ./problem { Problem }
import ./scenario { Resolved, Scenario }
import ./search { Search }

// The search is only set up once it's needed, since many calls just want the first schedule.
type Stage = opened(Opening) | searching(Search)

// `step` counts the improvements on the first schedule. In a trial, that's the `direct` one, which
// has the changed plan in the saved order of work, unless that order doesn't fit.
pub type Planner {
  pub readonly best: Scenario,
  pub readonly cost: Int,
  pub readonly step: Size = 0,
  pub readonly direct: Scenario? = none,
  stage: Stage,
}
  claim @cost == @best.cost()

pub fn Planner.new(resolved: Resolved, opening: Opening) -> Planner {
  claim identical(result.best.plan, resolved.plan)

  best = resolved.scheduled(opening.first.dates.starts)
  direct: Scenario? = if opening.is_given_order { best } else { none }
  Planner { best, cost: best.cost(), direct, stage: :opened(opening) }
}

pub fn Planner.rounds(self) -> Size {
  match @stage {
    :opened(opening) => opening.rounds
    :searching(search) => search.rounds
  }
}

// It has the same schedule as before, or else a cheaper one for the same plan.
pub spec fn Planner.follows(self, before: Planner) -> Bool {
  if @step == before.step {
    identical(@best, before.best)
  } else {
    @step == before.step + 1 and identical(@best.plan, before.best.plan) and @cost < before.cost
  }
}

// Searches until the next improvement, or for a few milliseconds' worth of rounds.
pub fn Planner.search_further(self, last_round: Size) -> Planner {
  claim result.follows(self)

  problem = @best.schedule.problem
  var board = Board(problem)
  var search = match @stage {
    :opened(opening) => Search(edit board, problem, opening)
    :searching(so_far) => so_far
  }

  known_cost = search.cost()
  search.improve(edit board, problem, slice_end(problem, search.rounds, last_round))
  if search.cost() == known_cost { return Planner { ..self, stage: :searching(search) } }

  // The search works out its costs from dates that haven't been checked.
  best = @best.rescheduled(search.starts())
  cost = best.cost()
  if cost >= @cost { panic("the search's improvement costs no less") }
  Planner { best, cost, step: @step + 1, direct: @direct, stage: :searching(search) }
}

// The last round of a slice that begins after `rounds`.
pub fn slice_end(problem: Problem, rounds: Size, last_round: Size) -> Size {
  min(rounds + (20_000 / (problem.tasks.size + 1)).clamp(1, 100), last_round)
}
