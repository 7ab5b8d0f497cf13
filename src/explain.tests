import ./board { Board }
import ./schedule
import ./sketches { Sketch, problem_of }

fn scheduled(problem: Frozen<Problem>) -> Schedule {
  var board = Board(problem)
  starts = board.shift_earlier(problem.order).starts
  bookings = List.filled_by(starts.size, id => {
    problem.booking_from(problem.tasks[id], starts[id]) else panic("it fits")
  })

  schedule.check(problem, bookings) else panic("it keeps the rules")
}

fn with_calendar(counts: [Int], tasks: [Task]) -> Schedule {
  order = List.filled_by(tasks.size, id => TaskId(id))
  scheduled(Frozen.of(Problem {
    today: 0,
    horizon: counts.size,
    on_duty: [copy counts],
    priorities: [1],
    tasks,
    order,
  }))
}

const one = Need { crew: 0, count: 1 }

fn work(days: Size) -> Task { Task { program: 0, days, needs: [one] } }

test "a milestone is traced through a prerequisite, a gap and a busy crew, to a permit" {
  tasks = [Task { ..work(2), permit: 1 }, work(2), Task { program: 0, days: 0, after: [0, 1] }]
  shortage = Shortage { day: 2, need: one, in_use: 1, holders: [0], next: 0 }
  gaps = [Gap { day: 3, need: one }, Gap { day: 5, need: one }]
  expect trace_back(with_calendar([1, 1, 1, 0, 1, 0, 1], tasks), 2) == [
    Step { task: 2, cause: :prerequisite(1), released: 7, gaps: [] },
    Step { task: 1, cause: :shortage(shortage), released: 3, gaps },
    Step { task: 0, cause: :permit, released: 1, gaps: [] },
  ]
}

test "a shortage names every holder, and the trace follows the first to finish" {
  steps = trace_back(with_calendar([2, 2, 2, 2], [work(4), work(2), work(1)]), 2)
  expect steps.map(step => step.cause)
    == [:shortage(Shortage { day: 1, need: one, in_use: 2, holders: [0, 1], next: 1 }), :today]
}

test "a shortage can end because more crews arrive" {
  steps = trace_back(with_calendar([1, 1, 2, 2], [work(4), work(1)]), 1)
  expect steps[0].cause
    == :shortage(Shortage { day: 1, need: one, in_use: 1, holders: [0], next: 0 })
}

test "every task has an explanation, which accounts for each day that it paused" (sketch: Sketch) {
  found = scheduled(problem_of(sketch))
  for id, booking in found.bookings {
    step = trace_back(found, id)[0]
    expect step.gaps.size + booking.days.size == booking.end - step.released
    expect step.gaps.all(gap => not booking.days.has(gap.day))
  }
}
