import ./explain
import ./opening
import ./problem { Need, Task, TaskId }
import ./schedule
import ./sketches { Sketch, problem_of }

fn opened(problem: Problem, seed: u64 = 0) -> Search {
  :found(first) = opening.in_any_order(problem, seed) else panic("it has room")
  var board = Board(problem)
  Search(edit board, problem, first)
}

fn Search.run_slice(edit self, problem: Problem, last_round: Size) {
  var board = Board(problem)
  @improve(edit board, problem, last_round)
}

fn finished(problem: Problem, rounds: Size, seed: u64 = 0) -> Search {
  var search = opened(problem, seed)
  while search.rounds < rounds { search.run_slice(problem, rounds) }
  search
}

test "whatever is found keeps the rules, has the cost it claims, and can be explained" (
  sketch: Sketch,
  seed: u64,
) {
  problem = problem_of(sketch)
  search = finished(problem, 10, seed)
  bookings = List.filled_by(problem.tasks.size, id => {
    problem.booking_from(problem.tasks[id], search.starts()[id]) else panic("it fits")
  })

  found = schedule.check(problem, bookings) else panic("it keeps the rules")
  expect search.cost() == problem.cost(found.bookings.map(booking => booking.end))
  for id in 0..found.bookings.size { expect explain.trace_back(found, id)[0].task == id }
}

// Six tasks of two programs share three crews that are away every fifth day.
fn random_problem(seed: u64, horizon: Day = 60) -> Problem {
  var rng = random.new(seed)
  tasks = List.filled_by(6, id => Task {
    program: rng.below(2),
    days: rng.between(1, 5),
    needs: [Need { crew: 0, count: rng.between(1, 3) }],
    after: if id > 0 and rng.chance(0.4) { [rng.below(id)] } else { [] },
    permit: rng.below(4),
  })

  on_duty = [List.filled_by(horizon, day => if day % 5 == 4 { 0 } else { 3 })]
  Problem { today: 0, horizon, on_duty, priorities: [2, 3], tasks, order: [0, 1, 2, 3, 4, 5] }
}

// Tries every order that begins with `placed`.
fn lowest_cost(problem: Problem, placed: [TaskId]) -> Int {
  if placed.size == problem.tasks.size {
    var board = Board(problem)
    return problem.cost(board.shift_earlier(placed).ends)
  }

  ready = problem.order.filter(id => {
    not placed.has(id) and problem.tasks[id].after.all(before => placed.has(before))
  })

  ready.map(id => lowest_cost(problem, placed + [id])).min() else panic("some task is ready")
}

test "on small problems, it finds as good a schedule as trying every order does" {
  var improved = 0
  for seed in 0..40 {
    problem = random_problem(u64(seed))
    best = lowest_cost(problem, [])
    expect finished(problem, 500).cost() == best
    if opened(problem).cost() > best { improved += 1 }
  }

  expect improved >= 10  // The first guess isn't enough for these.
}

test "the result doesn't depend on where the search was paused" {
  problem = random_problem(1)
  var paused = opened(problem)
  for round in 1..=50 { paused.run_slice(problem, round) }
  expect paused.current == finished(problem, 50).current
}

test "orders that run past the horizon are passed over" {
  seed = u64(each(0..10))
  first_end = opened(random_problem(seed)).best.dates.ends.max() else panic("it has tasks")
  search = finished(random_problem(seed, horizon: first_end), 200)
  expect search.rounds == 200 and search.best.dates.ends.all(end => end <= first_end)
}
