import ./problem { Need }

// There are two crews, except on day 2, when there's one, and day 3, when there are none.
fn problem_of(tasks: [Task]) -> Frozen<Problem> {
  Frozen.of(Problem {
    today: 1,
    horizon: 8,
    on_duty: [[2, 2, 1, 0, 2, 2, 2, 2]],
    priorities: [1],
    tasks,
    order: List.filled_by(tasks.size, id => id),
  })
}

fn work(days: Size, crews: Int, after: [TaskId] = []) -> Task {
  Task { program: 0, days, needs: [Need { crew: 0, count: crews }], after }
}

fn on(days: [Day]) -> Booking {
  Booking { start: days[0], end: days[days.size - 1] + 1, days }
}

fn passes(tasks: [Task], bookings: [Booking]) -> Bool {
  check(problem_of(tasks), bookings) is not none
}

test "a task pauses while its calendar has too few crews" {
  tasks = [work(3, 1), work(3, 2)]
  expect problem_of(tasks).booking_from(tasks[0], 1) == on([1, 2, 4])
  expect problem_of(tasks).booking_from(tasks[1], 1) == on([1, 4, 5])
  expect problem_of(tasks).booking_from(tasks[1], 2) == on([4, 5, 6])
  expect problem_of(tasks).booking_from(tasks[1], 6) is none
}

test "a task can start the day after its prerequisite's last, and no sooner" {
  tasks = [work(2, 1), work(1, 1, after: [0])]
  expect passes(tasks, [on([4, 5]), on([6])])
  expect not passes(tasks, [on([4, 5]), on([5])])
  expect not passes(tasks, [on([4, 5]), on([1])])
}

test "tasks can share a day's crews, but not use more" {
  tasks = [work(1, 1), work(1, 1)]
  expect passes(tasks, [on([1]), on([1])])
  expect not passes(tasks, [on([2]), on([2])])
  expect not passes(tasks, [on([1]), on([3])])
  expect not passes([work(1, 2), work(2, 1)], [on([7]), on([6, 7])])
}

test "a task can't skip a day on which its crews are on duty, unless its days were given" {
  expect passes([work(2, 2)], [on([1, 4])])
  expect not passes([work(2, 1)], [on([1, 4])])
  expect not passes([Task { program: 0, days: 2 }], [on([2, 4])])
  expect passes([Task { ..work(2, 1), started: on([1, 4]) }], [on([1, 4])])
}

test "a task can't start in the past or before its permit" {
  expect not passes([work(1, 1)], [on([0])])
  expect passes([Task { ..work(1, 1), permit: 5 }], [on([5])])
  expect not passes([Task { ..work(1, 1), permit: 5 }], [on([4])])
}

test "started work stays on its days, even in the past" {
  tasks = [Task { ..work(2, 1), started: on([0, 2]) }]
  expect passes(tasks, [on([0, 2])])
  expect not passes(tasks, [on([0, 1])])
  expect not passes(tasks, [on([4, 5])])
}

test "work can't be left out, cut short or booked past the horizon" {
  expect not passes([work(1, 1)], [])
  expect not passes([work(2, 1)], [on([1])])
  expect not passes([work(2, 1)], [on([7, 8])])
}
