import format { Flat }
import ./changes { Change, MoreCrews }
import ./plan { Crew, Extra, Program }
import ./planner { Planner }
import ./samples { drafted, march, span, survey }
import ./scenario { Scenario }

// It's Wednesday the 3rd, and each of these surveys has a surveyor of its own.
fn under_way(surveys: [List<Span>]) -> Scenario {
  tasks = List.filled_by(surveys.size, id => {
    work = surveys[id]
    days = work.sum(each => time.days_between(each.from, each.through) + 1)
    Task { ..survey("t{id}", "p", days), started: work[0].from, work }
  })

  crews = [Crew { name: "surveyors", count: surveys.size }]
  drafted(Plan { today: march(3), crews, programs: [Program { name: "p" }], tasks })
}

// The first survey's days, once a trial has lent out one surveyor.
fn after_loan(saved: Scenario, from: Int, through: Int?) -> List<Span> {
  extra = Flat(Extra { count: -1, from: march(from), through: through.map(march) })
  loan = Change.crews(MoreCrews { crew: "surveyors", extra })
  Planner.for_trial(saved, [loan], 0).best.work(0)
}

test "a lost day is made up on the next working day after the task's end" {
  saved = under_way([[span(1, 5)]])
  expect after_loan(saved, 3, 3) == [span(1, 2), span(4, 5), span(8, 8)]
  expect after_loan(saved, 5, 9) == [span(1, 4), span(10, 10)]
  expect after_loan(saved, 6, none) == [span(1, 5)]
}

test "days that a task was listed to skip aren't used to make up others" {
  saved = under_way([[span(1, 2), span(10, 11)]])
  expect after_loan(saved, 10, 11) == [span(1, 2), span(12, 12), span(15, 15)]
}

test "a task can't lose a day that has gone, or its first day" {
  through = each<Int?>(4, none)
  expect after_loan(under_way([[span(1, 5)]]), 2, through) fails Refusal { code: :started, .. }
  expect after_loan(under_way([[span(3, 5)]]), 3, through) fails Refusal { code: :started, .. }
}

test "a task whose crews never come back has no room" {
  expect after_loan(under_way([[span(1, 5)]]), 5, none) fails Refusal {
    code: :no_room,
    message: "the calendar has too few days to finish t0",
  }
}

test "started tasks that fit alone but not together don't pause for each other" {
  saved = under_way([[span(1, 5)], [span(2, 4)]])
  expect after_loan(saved, 4, 4) fails Refusal { code: :started, .. }
  expect after_loan(saved, 5, 5) == [span(1, 5)]
}
