import ./problem { Need }
import ./schedule
import ./sketches { Sketch, problem_of }

fn one_crew(counts: [Int], days: [Size]) -> Problem {
  Problem {
    today: 0,
    horizon: counts.size,
    on_duty: [copy counts],
    priorities: [1],
    tasks: days.map(each => Task { program: 0, days: each, needs: [Need { crew: 0, count: 1 }] }),
    order: List.filled_by(days.size, id => id),
  }
}

fn keeps_the_rules(problem: Frozen<Problem>, starts: [Day]) -> Bool {
  var bookings = List<problem.Booking>()
  for id, task in problem.tasks {
    bookings.push(problem.booking_from(task, starts[id]) else return false)
  }

  schedule.check(problem, bookings) is not none
}

test "tasks take a crew in the order given, and work around its days off" {
  problem = one_crew([1, 1, 0, 0, 1, 1, 1], [3, 2])
  var board = Board(problem)
  expect board.shift_earlier([0, 1]) == Dates { starts: [0, 5], ends: [5, 7] }
  expect board.shift_earlier([1, 0]) == Dates { starts: [4, 0], ends: [7, 2] }
}

test "a task that doesn't fit before the horizon is named" {
  problem = one_crew([1, 1, 0, 1], [2, 2])
  var board = Board(problem)
  expect board.shift_earlier([1, 0]) fails NoRoom { task: 0 }
}

test "the dates keep the rules, and no task could start sooner by itself" (
  sketch: Sketch,
  pick: u8,
) {
  problem = problem_of(sketch)
  var board = Board(problem)
  starts = board.shift_earlier(problem.order).starts
  expect keeps_the_rules(problem, starts)

  if starts.is_empty() { return }
  id = Int(pick) % starts.size
  if problem.tasks[id].started is not none { return }
  for day in 0..starts[id] {
    if problem.calendar_gap(problem.tasks[id], day) is not none { continue }
    var sooner = copy starts
    sooner[id] = day
    expect not keeps_the_rules(problem, sooner)
  }
}

test "work that nothing is waiting for moves to the end of its program" {
  problem = one_crew([2, 2, 0, 2, 2, 2], [4, 1, 2])
  var board = Board(problem)
  dates = board.shift_earlier(problem.order)
  expect dates.starts == [0, 0, 1]
  expect board.shift_later(problem.order, dates) == [0, 1, 3]
}

test "shifting later keeps the rules, and delays no milestone or program" (sketch: Sketch) {
  problem = problem_of(sketch)
  var board = Board(problem)
  dates = board.shift_earlier(problem.order)
  starts = board.shift_later(problem.order, dates)
  expect keeps_the_rules(problem, starts)

  ends = List.filled_by(starts.size, id => {
    (problem.booking_from(problem.tasks[id], starts[id]) else panic("it fits")).end
  })

  expect problem.program_ends(ends) == problem.program_ends(dates.ends)
  for id, task in problem.tasks {
    expect starts[id] >= dates.starts[id]
    if task.days == 0 { expect starts[id] == dates.starts[id] }
  }
}
