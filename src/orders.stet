// Makes and tries orders in which tasks get their crews, for a first schedule or for a better one.
import random { Rng }
import ./board { Board, Dates, NoRoom }
import ./problem { Problem, TaskId }

// An order, and the schedule that it leads to.
pub data Attempt { order: List<TaskId>, dates: Dates, cost: Int }

pub fn attempt(edit board: Board, problem: Problem, take order: List<TaskId>) -> Attempt
    fails NoRoom {
  dates = board.shift_earlier(order)
  Attempt { order, cost: problem.cost(dates.ends), dates }
}

// The tasks in the order of `starts`, and equal ones in the order of their ids.
pub fn order_of_work(problem: Problem, starts: [Int]) -> List<TaskId> {
  reorder(problem, problem.order, List.filled_by(starts.size, id => starts[id] * starts.size + id))
}

// Gives the tasks their crews in the order of their keys. Returns none if that leaves no room.
pub fn guess(edit board: Board, problem: Problem, take keys: List<Int>) -> Attempt? {
  attempt(edit board, problem, reorder(problem, problem.order, keys)) catch NoRoom(_) { none }
}

// Returns `known`, unless a rule of thumb does better.
pub fn best_guess(edit board: Board, problem: Problem, take known: Attempt?) -> Attempt? {
  var best = known
  for keys in [longest_chain_first(problem), best_value_first(problem)] {
    tried = guess(edit board, problem, keys) else continue
    if best is not some(kept) or tried.cost < kept.cost { best = tried }
  }

  best
}

// Moves the keys of some related tasks by up to `length` days. Small moves are tried most often.
pub fn disturb(edit keys: [Int], problem: Problem, order: [TaskId], length: Int, edit rng: Rng) {
  distance = 1 + rng.below(max(length >> rng.below(6), 0) + 1)
  shift = if rng.chance(0.5) { distance } else { -distance }
  picked = rng.below(keys.size)
  match rng.below(3) {
    0 => keys[picked] += shift
    1 => for id, is_needed in needed_for(problem, order, picked) {
      if is_needed { keys[id] -= distance }
    }
    else => for id, task in problem.tasks {
      if task.program == problem.tasks[picked].program { keys[id] += shift }
    }
  }
}

// Marks a task and everything that has to be done before it.
fn needed_for(problem: Problem, order: [TaskId], goal: TaskId) -> List<Bool> {
  var is_needed = List.filled_by(order.size, id => id == goal)
  for id in reverse order {
    if not is_needed[id] { continue }
    for before in problem.tasks[id].after { is_needed[before] = true }
  }

  is_needed
}

// Sorts the tasks by their keys. A prerequisite is as urgent as anything that waits for it, and
// ties keep their places in `order`, so every task stays after its prerequisites.
pub fn reorder(problem: Problem, order: [TaskId], take keys: List<Int>) -> List<TaskId> {
  for id in reverse order {
    for before in problem.tasks[id].after { keys[before] = min(keys[before], keys[id]) }
  }

  var sorted = copy order
  sorted.sort_by_int(id => keys[id])
  sorted
}

// Favors the tasks that have the longest chain of work waiting on them.
fn longest_chain_first(problem: Problem) -> List<Int> {
  var keys = List.filled(problem.tasks.size, 0)
  for id in reverse problem.order {
    keys[id] -= problem.tasks[id].days
    for before in problem.tasks[id].after { keys[before] = min(keys[before], keys[id]) }
  }

  keys
}

// Favors whole programs, starting with the one that needs the least work for its priority.
fn best_value_first(problem: Problem) -> List<Int> {
  var work = List.filled(problem.priorities.size, 0)
  for task in problem.tasks {
    work[task.program] += task.days * task.needs.sum(need => need.count)
  }

  ranking = List
    .filled_by(work.size, program => program)
    .sorted_by(program => F64(work[program]) / F64(problem.priorities[program]))
  longer_than_any_chain = problem.tasks.sum(task => task.days) + 1
  var keys = longest_chain_first(problem)
  for id, task in problem.tasks {
    rank = ranking.find(task.program) else panic("every program is ranked")
    keys[id] += rank * longer_than_any_chain
  }

  keys
}
