import ./links
import ./plan { Extra, Span }
import ./samples { drafted, march, milestone, span, survey, two_surveys }
import ./views

// The clinic's survey began on Thursday the 4th, and it's now Monday the 8th.
pub fn under_way() -> Plan {
  var changed = Plan { ..two_surveys(), today: march(8) }
  changed.tasks[0].started = march(4)
  changed
}

fn complaint(change: fn(edit Plan)) -> Text {
  var changed = under_way()
  change(edit changed)
  _ = drafted(changed) catch refusal { return refusal.message }
  "accepted"
}

test "started work keeps its crew, even from a program with a higher priority" {
  dates = views.task_dates(drafted(under_way()))
  expect dates[0].work == [span(4, 5), span(8, 10)]
  expect dates[2].start == march(11)
}

test "a trace ends at work that has started" {
  expect links.explanation(drafted(under_way()), "school-survey").origin
    == links.Origin { task: "clinic-survey", kind: :started, date: march(4) }
}

test "once it's scheduled, started work doesn't move when the calendar opens up" {
  var later = copy drafted(under_way()).plan.value
  later.crews[0].weekdays = [:mon, :tue, :wed, :thu, :fri, :sat, :sun]
  expect views.task_dates(drafted(later))[0].work == [span(4, 5), span(8, 10)]
}

test "a milestone that has been passed adds nothing to the cost, and takes nothing off" {
  var longer = under_way()
  longer.tasks.push(Task { ..milestone("signed", "school", []), started: march(1) })
  expect views.summary(drafted(longer)).cost == views.summary(drafted(under_way())).cost
}

test "a start has to be possible" {
  expect complaint(it => it.tasks[0].started = march(8)) == "accepted"
  expect complaint(it => it.tasks[0].started = march(9)).ends_with("can't have started after today")
  expect complaint(it => it.tasks[0].started = march(6))
    == "2027-03-06 isn't a working day of clinic-survey"
  expect complaint(it => it.tasks[0].permit = march(5)).ends_with("started before its permit")
  expect complaint(it => it.tasks[0].after = ["school-survey"])
    == "clinic-survey started before school-survey was done"
  expect complaint(it => it.tasks[1].started = march(8))
    == "clinic-ready started before clinic-survey was done"
  expect complaint(it => it.tasks[0].started = Date { year: 1990, month: 1, day: 1 })
    .ends_with("more than 30 years ago")
}

test "started work can't use more crews than exist" {
  expect complaint(it => it.tasks[2].started = march(5))
    == "work that has started needs more surveyors than there are on 2027-03-05"
  expect complaint(it => it.tasks[0].work = [span(4, 8)]).ends_with("on 2027-03-06")
}

test "started work that its calendar can never finish is refused" {
  expect complaint(it => it.crews[0].extra = [Extra { count: -1, from: march(9) }])
    == "the calendar has too few days to finish clinic-survey"
}

test "a list of work has to match its task" {
  expect complaint(it => it.tasks[0].work = [span(4, 4), span(9, 12)]) == "accepted"
  expect complaint(it => it.tasks[0].work = [span(4, 5)]).ends_with("but its work lists 2")
  expect complaint(it => it.tasks[0].work = [span(8, 12)]).contains("isn't a working day")
  expect complaint(it => it.tasks[0].work = [span(1, 5)]).contains("isn't in order")
  expect complaint(it => it.tasks[0].work = [span(4, 5), span(5, 7)]).contains("isn't in order")
  expect complaint(it => it.tasks[2].work = [span(15, 19)]).ends_with("but hasn't started")

  endless = Span { from: march(4), through: Date { year: 9999, month: 12, day: 31 } }
  expect complaint(it => it.tasks[0].work = [endless]).ends_with("goes on for too long")
}
