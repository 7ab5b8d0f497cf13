// Looks for a good schedule. What it varies is the order in which tasks get their crews.
//
// Each round makes some work more or less urgent at random, and schedules the result. It then
// shifts all work as late as it can go and back as early as it can go, which closes up the holes
// that were left. The same problem and seed always give the same schedules.
import random { Rng }
import ./board { Board, Dates, NoRoom }
import ./problem { Day, Problem, TaskId }

// An order, and the schedule that it leads to.
data Attempt { order: List<TaskId>, dates: Dates, cost: Int }

fn attempt(edit board: Board, problem: Problem, take order: List<TaskId>) -> Attempt fails NoRoom {
  dates = board.shift_earlier(order)
  Attempt { order, cost: problem.cost(dates.ends), dates }
}

// A round's result replaces the current attempt if it's no worse than the one from this many rounds
// ago. That lets the search cross worse schedules to reach better ones.
const memory_rounds = 10

// After this many rounds with no change in cost, the search takes its next result however bad.
const patience_rounds = 60

// Some milliseconds of a board's work. A round may take a few steps or many millions, since that
// depends on how long its tasks wait and work.
const slice_steps = 4_000_000

pub type Search {
  pub readonly rounds: Size = 0,
  best: Attempt,
  current: Attempt,
  recent_costs: List<Int>,
  last_change: Size = 0,     // the round in which the current cost last changed
  has_guessed: Bool = true,  // whether it has tried the rules of thumb
  rng: Rng,
}

// A search begins once it has an order that fits.
pub type Opening = found(Search) | looking(RoomSearch)

// Every search makes this many tries for its first schedule, whatever its effort.
const room_tries = 5_000
const room_steps = 200_000_000

// Begins with the best of a few rules of thumb. `like` has the starts of a schedule for a similar
// problem, whose order is kept unless another does better. Fails only if no order could fit.
pub fn open(problem: Problem, seed: u64 = 0, take like: List<Int>? = none) -> Opening fails NoRoom {
  var board = Board(problem)
  rng = random.new(seed)
  similar = if like is some(starts) { guess(edit board, problem, starts) } else { none }
  if best_guess(edit board, problem, similar) is some(first) { return :found(Search(first, rng)) }

  check_each_fits(problem)
  var room = RoomSearch { order: reorder(problem, problem.order, last_chance_first(problem)), rng }
  for _ in 0..room_tries {
    if room.try_order(edit board, problem) is some(search) { return :found(search) }
    if board.steps >= room_steps { break }
  }

  :looking(room)
}

fn Search.new(first: Attempt, rng: Rng, rounds: Size = 0) -> Search {
  recent_costs = List.filled(memory_rounds, first.cost)
  Search { rounds, best: first, current: first, recent_costs, last_change: rounds, rng }
}

// The tasks in the order of `starts`, and equal ones in the order of their ids.
pub fn order_of_work(problem: Problem, starts: [Int]) -> List<TaskId> {
  reorder(problem, problem.order, List.filled_by(starts.size, id => starts[id] * starts.size + id))
}

// Begins with that order. The rules of thumb are left for `improve`, since an update only needs
// this schedule. Returns none if the order doesn't fit.
pub fn Search.in_order(problem: Problem, seed: u64, starts: [Int]) -> Search? {
  var board = Board(problem)
  best = attempt(edit board, problem, order_of_work(problem, starts)) catch NoRoom(_) {
    return none
  }

  Search { ..Search(best, random.new(seed)), has_guessed: false }
}

// Gives the tasks their crews in the order of their keys. Returns none if that leaves no room.
fn guess(edit board: Board, problem: Problem, take keys: List<Int>) -> Attempt? {
  attempt(edit board, problem, reorder(problem, problem.order, keys)) catch NoRoom(_) { none }
}

// Returns `known`, unless a rule of thumb does better.
fn best_guess(edit board: Board, problem: Problem, take known: Attempt?) -> Attempt? {
  var best = known
  for keys in [longest_chain_first(problem), best_value_first(problem)] {
    tried = guess(edit board, problem, keys) else continue
    if best is not some(kept) or tried.cost < kept.cost { best = tried }
  }

  best
}

// Looks for any order that fits, when crews are only there for a while.
pub type RoomSearch {
  pub readonly rounds: Size = 0,         // the tries since those that every search makes
  pub readonly crowded_out: TaskId = 0,  // the task that found no room in the last try
  order: List<TaskId>,
  rng: Rng,
}

// Goes on until an order fits, it has done `last_round` rounds in all, or it has done a slice of
// work.
pub fn RoomSearch.continued(take self, problem: Problem, last_round: Size) -> Opening {
  var board = Board(problem)
  while @rounds < last_round and board.steps < slice_steps {
    @rounds += 1
    if @try_order(edit board, problem) is some(search) { return :found(search) }
  }

  :looking(self)
}

// A task that finds no room goes further forward in the next try, along with its prerequisites.
fn RoomSearch.try_order(edit self, edit board: Board, problem: Problem) -> Search? {
  first = attempt(edit board, problem, @order) catch NoRoom(no_room) {
    @crowded_out = no_room.task
    var keys = List.filled(@order.size, 0)
    for position, id in @order { keys[id] = position }
    keys[no_room.task] = @rng.below(keys[no_room.task] + 1) - 1

    // Its prerequisites may be in each other's way.
    if @rng.chance(0.5) { disturb(edit keys, problem, @order, @order.size, edit @rng) }
    @order = reorder(problem, @order, keys)
    return none
  }

  Search(first, @rng, @rounds)
}

// Fails if a task would have no room even if no two tasks competed, which no order can help.
fn check_each_fits(problem: Problem) fails NoRoom {
  var ends = List<Day>.filled(problem.tasks.size, 0)
  for id in problem.order {
    task = problem.tasks[id]
    booking = problem.booking_from(task, problem.ready_day(task, ends))
      else fail NoRoom { task: id }
    if booking.end > problem.horizon { fail NoRoom { task: id } }
    ends[id] = booking.end
  }
}

// The best schedule so far, by TaskId.
pub fn Search.starts(self) -> [Day] { @best.dates.starts }
pub fn Search.cost(self) -> Int { @best.cost }

// Goes on until it finds a better schedule, has done `last_round` rounds in all, or has done a
// slice of work.
pub fn Search.improve(edit self, problem: Problem, last_round: Size) {
  claim @cost() < old @cost() or identical(@best, old @best)

  var board = Board(problem)
  if not @has_guessed {
    @current = best_guess(edit board, problem, @best) else panic("one guess fits")
    @recent_costs.fill(@current.cost)
    @has_guessed = true
  }

  while @current.cost >= @best.cost {
    if @rounds >= last_round or board.steps >= slice_steps { return }
    slot = @rounds % memory_rounds
    @rounds += 1

    // An order that leaves no room for some task is just a bad guess.
    tried = next_attempt(edit board, problem, @current, edit @rng) catch NoRoom(_) { continue }
    is_stuck = @rounds - @last_change > patience_rounds
    if is_stuck { @recent_costs.fill(tried.cost) }
    if tried.cost <= max(@current.cost, @recent_costs[slot]) {
      if tried.cost != @current.cost { @last_change = @rounds }
      @current = tried
    }

    @recent_costs[slot] = @current.cost
  }

  @best = @current
}

fn next_attempt(edit board: Board, problem: Problem, from: Attempt, edit rng: Rng) -> Attempt {
  var keys = from.dates.starts.map(start => Int(start))
  if not keys.is_empty() {
    length = (from.dates.ends.max() else 0) - problem.today
    for _ in 0..rng.below(4) { disturb(edit keys, problem, from.order, length, edit rng) }
  }

  order = reorder(problem, from.order, keys)
  late_starts = board.shift_later(order, board.shift_earlier(order))
  attempt(edit board, problem, reorder(problem, order, late_starts.map(start => Int(start))))
}

// Moves the keys of some related tasks by up to `length` days. Small moves are tried most often.
fn disturb(edit keys: [Int], problem: Problem, order: [TaskId], length: Int, edit rng: Rng) {
  distance = 1 + rng.below(max(length >> rng.below(6), 0) + 1)
  shift = if rng.chance(0.5) { distance } else { -distance }
  picked = rng.below(keys.size)
  match rng.below(3) {
    0 => keys[picked] += shift
    1 => for id, is_needed in needed_for(problem, order, picked) {
      if is_needed { keys[id] -= distance }
    }
    else => for id, task in problem.tasks {
      if task.program == problem.tasks[picked].program { keys[id] += shift }
    }
  }
}

// Marks a task and everything that has to be done before it.
fn needed_for(problem: Problem, order: [TaskId], goal: TaskId) -> List<Bool> {
  var is_needed = List.filled_by(order.size, id => id == goal)
  for id in reverse order {
    if not is_needed[id] { continue }
    for before in problem.tasks[id].after { is_needed[before] = true }
  }

  is_needed
}

// Sorts the tasks by their keys. A prerequisite is as urgent as anything that waits for it, and
// ties keep their places in `order`, so every task stays after its prerequisites.
fn reorder(problem: Problem, order: [TaskId], take keys: List<Int>) -> List<TaskId> {
  for id in reverse order {
    for before in problem.tasks[id].after { keys[before] = min(keys[before], keys[id]) }
  }

  var sorted = copy order
  sorted.sort_by_int(id => keys[id])
  sorted
}

// Favors the tasks that have the longest chain of work waiting on them.
fn longest_chain_first(problem: Problem) -> List<Int> {
  var keys = List.filled(problem.tasks.size, 0)
  for id in reverse problem.order {
    keys[id] -= problem.tasks[id].days
    for before in problem.tasks[id].after { keys[before] = min(keys[before], keys[id]) }
  }

  keys
}

// Favors the tasks that have to start soonest if all work is to be done before its crews leave.
// Each task has to fit by itself.
fn last_chance_first(problem: Problem) -> List<Int> {
  var keys = List<Int>.filled(problem.tasks.size, problem.horizon)
  for id in reverse problem.order {
    task = problem.tasks[id]
    if task.started is not none { continue }
    var days_left = task.days
    while days_left > 0 {
      keys[id] -= 1
      if problem.calendar_gap(task, keys[id]) is none { days_left -= 1 }
    }

    for before in task.after { keys[before] = min(keys[before], keys[id]) }
  }

  keys
}

// Favors whole programs, starting with the one that needs the least work for its priority.
fn best_value_first(problem: Problem) -> List<Int> {
  var work = List.filled(problem.priorities.size, 0)
  for task in problem.tasks {
    work[task.program] += task.days * task.needs.sum(need => need.count)
  }

  ranking = List
    .filled_by(work.size, program => program)
    .sorted_by(program => F64(work[program]) / F64(problem.priorities[program]))
  longer_than_any_chain = problem.tasks.sum(task => task.days) + 1
  var keys = longest_chain_first(problem)
  for id, task in problem.tasks {
    rank = ranking.find(task.program) else panic("every program is ranked")
    keys[id] += rank * longer_than_any_chain
  }

  keys
}
