import format { Flat }
import random
import ./changes { Change, MoreCrews }
import ./draft { Draft }
import ./model
import ./plan { Crew, Extra, Program }
import ./random_plans { days_after, some_plan }
import ./samples { drafted, march, span, survey }
import ./scenario { Scenario }
import ./started { task_changed_beyond_closures }

// It's Wednesday the 3rd, and each of these surveys has a surveyor of its own.
fn under_way(surveys: [List<Span>]) -> Scenario {
  tasks = List.filled_by(surveys.size, id => {
    work = surveys[id]
    days = dates.count_days(work)
    Task { ..survey("t{id}", "p", days), started: work[0].from, work }
  })

  crews = [Crew { name: "surveyors", count: surveys.size }]
  drafted(Plan { today: march(3), crews, programs: [Program { name: "p" }], tasks })
}

// The first survey's days, once a trial has lent out one surveyor.
fn after_loan(saved: Scenario, from: Int, through: Int?) -> List<Span> {
  extra = Flat(Extra { count: -1, from: march(from), through: through.map(march) })
  loan = Change.crews(MoreCrews { crew: "surveyors", extra })
  Draft.for_trial(saved, saved.plan, [loan], 0).schedule_or_give_up().best.work(0)
}

test "a lost day is made up on the next working day after the task's end" {
  saved = under_way([[span(1, 5)]])
  expect after_loan(saved, 3, 3) == [span(1, 2), span(4, 5), span(8, 8)]
  expect after_loan(saved, 5, 9) == [span(1, 4), span(10, 10)]
  expect after_loan(saved, 6, none) == [span(1, 5)]
}

test "days that a task was listed to skip aren't used to make up others" {
  saved = under_way([[span(1, 2), span(10, 11)]])
  expect after_loan(saved, 10, 11) == [span(1, 2), span(12, 12), span(15, 15)]
}

test "a task can't lose a day that has gone, or its first day" {
  through = each<Int?>(4, none)
  expect after_loan(under_way([[span(1, 5)]]), 2, through) fails Refusal { code: :started, .. }
  expect after_loan(under_way([[span(3, 5)]]), 3, through) fails Refusal { code: :started, .. }
}

test "a task whose crews never come back has no room" {
  expect after_loan(under_way([[span(1, 5)]]), 5, none) fails Refusal {
    code: :no_room,
    message: "the calendar has too few days to finish t0",
  }
}

test "started tasks that fit alone but not together don't pause for each other" {
  saved = under_way([[span(1, 5)], [span(2, 4)]])
  expect after_loan(saved, 4, 4) fails Refusal { code: :started, .. }
  expect after_loan(saved, 5, 5) == [span(1, 5)]
}

// What an upload over `saved` would be scheduled as, or none if that alters its started work.
fn replaced(saved: Scenario, plan: Plan) -> Plan? {
  found = Draft(Frozen.of(plan), 0, saved).schedule_or_give_up().best
  if task_changed_beyond_closures(saved.plan, found) is none { found.plan.value } else { none }
}

test "a replacement can't use a closure to put the lost day anywhere else" {
  saved = under_way([[span(1, 5)]])
  var plan = copy saved.plan.value
  plan.crews[0].closed = [span(4, 4)]
  plan.tasks[0].work =
    each<List<Span>>([span(1, 3), span(5, 5), span(9, 9)], [span(1, 3), span(8, 9)])
  expect replaced(saved, plan) is none
}

test "a replacement with a later date loses only the days from then on" {
  saved = under_way([[span(1, 5)]])
  var plan = Plan { ..saved.plan.value, today: march(5) }
  plan.crews[0].closed = [span(5, 5)]
  expect replaced(saved, plan)?.tasks[0].work == [span(1, 4), span(8, 8)]
  plan.crews[0].closed = [span(4, 4)]
  expect replaced(saved, plan) fails Refusal { code: :started, .. }
}

test "correcting a task's crews can't cost it a day, but a closure beside that can" {
  saved = under_way([[span(1, 5)]])
  var plan = copy saved.plan.value
  plan.crews.push(Crew { name: "divers", count: 1, weekdays: [:mon, :tue, :wed, :fri] })
  plan.tasks[0].crews["divers"] = 1
  expect replaced(saved, plan) fails Refusal { code: :started, .. }
  plan.crews[0].closed = [span(4, 4)]
  expect replaced(saved, plan)?.tasks[0].work == [span(1, 3), span(5, 5), span(8, 8)]
}

// Replaces a generated plan that's some days in by one with more closures, in another order.
// Returns whether started work lost a day.
fn replace_with_closures(seed: u64) -> Bool {
  var rng = random.new(seed)
  fresh = some_plan(edit rng, max_tasks: 20)
  saved = drafted(fresh).advanced(days_after(fresh.today, rng.below(10)))
  var plan = copy saved.plan.value
  rng.shuffle(edit plan.tasks)
  for edit crew in plan.crews {
    from = days_after(plan.today, rng.between(-1, 5))
    crew.closed.push(Span { from, through: days_after(from, rng.below(3)) })
  }

  if model.changed_fault(plan) is some(code) {
    expect replaced(saved, plan) fails Refusal { code, .. }
    return false
  }

  expected = model.made_up(plan) else panic("it has no fault")
  expect replaced(saved, plan) == expected and replaced(saved, expected) == expected
  expected != plan
}

test "a replacement's closures do just what the model says, whichever days it lists" (seed: u64) {
  _ = replace_with_closures(seed)
}

test "generated closures often cost started work a day" {
  expect List.filled_by(60, seed => replace_with_closures(u64(seed))).count(lost => lost) >= 10
}
