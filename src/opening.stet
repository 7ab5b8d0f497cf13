// Finds a first order of work that fits, for a search to begin from. That's usually easy, but may
// take many tries when crews are only there for a while.
import random { Rng }
import ./board { Board, NoRoom }
import ./orders { Attempt, attempt, best_guess, disturb, guess, order_of_work, reorder }
import ./problem { Day, Problem, TaskId }

// An order that fits. The search carries on with its rounds and its random numbers.
pub data Opening {
  first: Attempt,
  rng: Rng,
  rounds: Size = 0,
  // whether it's just the order that was asked for, with no other tried
  is_given_order: Bool = false,
}

pub type Finding = found(Opening) | looking(RoomSearch)

// Keeps the order of work that `starts` has. Returns none if that doesn't fit.
pub fn in_given_order(problem: Problem, seed: u64, starts: [Int]) -> Opening? {
  var board = Board(problem)
  first = attempt(edit board, problem, order_of_work(problem, starts)) catch NoRoom(_) {
    return none
  }

  Opening { first, rng: random.new(seed), is_given_order: true }
}

// Every search makes this many tries for its first schedule, whatever its effort.
const room_tries = 5_000
const room_steps = 200_000_000

// Begins with the best of a few rules of thumb. `like` has the starts of a schedule for a similar
// problem, whose order is kept unless another does better. Fails only if no order could fit.
pub fn in_any_order(problem: Problem, seed: u64 = 0, take like: List<Int>? = none) -> Finding
    fails NoRoom {
  var board = Board(problem)
  rng = random.new(seed)
  similar = if like is some(starts) { guess(edit board, problem, starts) } else { none }
  if best_guess(edit board, problem, similar) is some(first) {
    return :found(Opening { first, rng })
  }

  check_each_fits(problem)
  var room = RoomSearch { order: reorder(problem, problem.order, last_chance_first(problem)), rng }
  for _ in 0..room_tries {
    if room.try_order(edit board, problem) is some(opening) { return :found(opening) }
    if board.steps >= room_steps { break }
  }

  :looking(room)
}

// Looks for any order that fits, when crews are only there for a while.
pub type RoomSearch {
  pub readonly rounds: Size = 0,         // the tries since those that every search makes
  pub readonly crowded_out: TaskId = 0,  // the task that found no room in the last try
  order: List<TaskId>,
  rng: Rng,
}

// Goes on until an order fits, it has done `last_round` rounds in all, or it has done a slice of
// work.
pub fn RoomSearch.try_more(take self, problem: Problem, last_round: Size) -> Finding {
  var board = Board(problem)
  while @rounds < last_round and not board.has_done_a_slice() {
    @rounds += 1
    if @try_order(edit board, problem) is some(opening) { return :found(opening) }
  }

  :looking(self)
}

// A task that finds no room goes further forward in the next try, along with its prerequisites.
fn RoomSearch.try_order(edit self, edit board: Board, problem: Problem) -> Opening? {
  first = attempt(edit board, problem, @order) catch NoRoom(no_room) {
    @crowded_out = no_room.task
    var keys = List.filled(@order.size, 0)
    for position, id in @order { keys[id] = position }
    keys[no_room.task] = @rng.below(keys[no_room.task] + 1) - 1

    // Its prerequisites may be in each other's way.
    if @rng.chance(0.5) { disturb(edit keys, problem, @order, @order.size, edit @rng) }
    @order = reorder(problem, @order, keys)
    return none
  }

  Opening { first, rng: @rng, rounds: @rounds }
}

// Fails if a task would have no room even if no two tasks competed, which no order can help.
fn check_each_fits(problem: Problem) fails NoRoom {
  var ends = List<Day>.filled(problem.tasks.size, 0)
  for id in problem.order {
    task = problem.tasks[id]
    booking = problem.booking_from(task, problem.ready_day(task, ends))
      else fail NoRoom { task: id }
    if booking.end > problem.horizon { fail NoRoom { task: id } }
    ends[id] = booking.end
  }
}

// Favors the tasks that have to start soonest if all work is to be done before its crews leave.
// Each task has to fit by itself.
fn last_chance_first(problem: Problem) -> List<Int> {
  var keys = List<Int>.filled(problem.tasks.size, problem.horizon)
  for id in reverse problem.order {
    task = problem.tasks[id]
    if task.started is not none { continue }
    var days_left = task.days
    while days_left > 0 {
      keys[id] -= 1
      if problem.calendar_gap(task, keys[id]) is none { days_left -= 1 }
    }

    for before in task.after { keys[before] = min(keys[before], keys[id]) }
  }

  keys
}
