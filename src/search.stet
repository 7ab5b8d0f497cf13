// Looks for a good schedule. What it varies is the order in which tasks get their crews.
import ./board { Board, Dates, NoRoom }
import ./problem { Day, Problem, TaskId }

// An order, and the schedule that it leads to.
data Attempt { order: List<TaskId>, dates: Dates, cost: Int }

fn attempt(edit board: Board, problem: Problem, take order: List<TaskId>) -> Attempt fails NoRoom {
  dates = board.shift_earlier(order)
  Attempt { order, cost: problem.cost(dates.ends), dates }
}

pub type Search { best: Attempt }

// Begins with the best of a few rules of thumb.
pub fn Search.new(problem: Problem) -> Search fails NoRoom {
  var board = Board(problem), best: Attempt? = none, failure: NoRoom? = none
  for keys in [longest_chain_first(problem), best_value_first(problem)] {
    tried = attempt(edit board, problem, reorder(problem, problem.order, keys)) catch no_room {
      failure = no_room
      continue
    }

    if best is not some(kept) or tried.cost < kept.cost { best = tried }
  }

  Search { best: best else fail (failure else panic("each attempt either works or fails")) }
}

// The best schedule so far, by TaskId.
pub fn Search.starts(self) -> [Day] { @best.dates.starts }

// Sorts the tasks by their keys. A prerequisite is as urgent as anything that waits for it, and
// ties keep their places in `order`, so every task stays after its prerequisites.
fn reorder(problem: Problem, order: [TaskId], take keys: List<Int>) -> List<TaskId> {
  for id in reverse order {
    for before in problem.tasks[id].after { keys[before] = min(keys[before], keys[id]) }
  }

  var sorted = copy order
  sorted.sort_by_int(id => keys[id])
  sorted
}

// Favors the tasks that have the longest chain of work waiting on them.
fn longest_chain_first(problem: Problem) -> List<Int> {
  var keys = List.filled(problem.tasks.size, 0)
  for id in reverse problem.order {
    keys[id] -= problem.tasks[id].days
    for before in problem.tasks[id].after { keys[before] = min(keys[before], keys[id]) }
  }

  keys
}

// Favors whole programs, starting with the one that needs the least work for its priority.
fn best_value_first(problem: Problem) -> List<Int> {
  var work = List.filled(problem.priorities.size, 0)
  for task in problem.tasks {
    work[task.program] += task.days * task.needs.sum(need => need.count)
  }

  ranking = List
    .filled_by(work.size, program => program)
    .sorted_by(program => F64(work[program]) / F64(problem.priorities[program]))
  longer_than_any_chain = problem.tasks.sum(task => task.days) + 1
  var keys = longest_chain_first(problem)
  for id, task in problem.tasks {
    rank = ranking.find(task.program) else panic("every program is ranked")
    keys[id] += rank * longer_than_any_chain
  }

  keys
}
