// Improves on a first schedule. What it varies is the order in which tasks get their crews.
//
// Each round makes some work more or less urgent at random, and schedules the result. It then
// shifts all work as late as it can go and back as early as it can go, which closes up the holes
// that were left. The same problem and seed always give the same schedules.
import random { Rng }
import ./board { Board, NoRoom }
import ./opening { Opening }
import ./orders { Attempt, attempt, best_guess, disturb, reorder }
import ./problem { Day, Problem, TaskId }

// A round's result replaces the current attempt if it's no worse than the one from this many rounds
// ago. That lets the search cross worse schedules to reach better ones.
const memory_rounds = 10

// After this many rounds with no change in cost, the search takes its next result however bad.
const patience_rounds = 60

pub type Search {
  pub readonly rounds: Size = 0,
  best: Attempt,
  current: Attempt,
  recent_costs: List<Int>,
  last_change: Size = 0,  // the round in which the current cost last changed
  rng: Rng,
}

// A given order hasn't been compared with the rules of thumb, so the search sets out from whichever
// of them all is best.
pub fn Search.new(edit board: Board, problem: Problem, opening: Opening) -> Search {
  Opening { first, rng, rounds, is_given_order } = opening
  current = if is_given_order {
    best_guess(edit board, problem, first) else panic("the first order fits")
  } else {
    first
  }

  recent_costs = List.filled(memory_rounds, current.cost)
  Search { rounds, best: first, current, recent_costs, last_change: rounds, rng }
}

// The best schedule so far, by TaskId.
pub fn Search.starts(self) -> [Day] { @best.dates.starts }
pub fn Search.cost(self) -> Int { @best.cost }

// Goes on until it finds a better schedule, has done `last_round` rounds in all, or has done a
// slice of work.
pub fn Search.improve(edit self, edit board: Board, problem: Problem, last_round: Size) {
  claim @cost() < old @cost() or identical(@best, old @best)

  while @current.cost >= @best.cost {
    if @rounds >= last_round or board.has_done_a_slice() { return }
    slot = @rounds % memory_rounds
    @rounds += 1

    // An order that leaves no room for some task is just a bad guess.
    tried = next_attempt(edit board, problem, @current, edit @rng) catch NoRoom(_) { continue }
    is_stuck = @rounds - @last_change > patience_rounds
    if is_stuck { @recent_costs.fill(tried.cost) }
    if tried.cost <= max(@current.cost, @recent_costs[slot]) {
      if tried.cost != @current.cost { @last_change = @rounds }
      @current = tried
    }

    @recent_costs[slot] = @current.cost
  }

  @best = @current
}

fn next_attempt(edit board: Board, problem: Problem, from: Attempt, edit rng: Rng) -> Attempt {
  var keys = from.dates.starts.map(start => Int(start))
  if not keys.is_empty() {
    length = (from.dates.ends.max() else 0) - problem.today
    for _ in 0..rng.below(4) { disturb(edit keys, problem, from.order, length, edit rng) }
  }

  order = reorder(problem, from.order, keys)
  late_starts = board.shift_later(order, board.shift_earlier(order))
  attempt(edit board, problem, reorder(problem, order, late_starts.map(start => Int(start))))
}
