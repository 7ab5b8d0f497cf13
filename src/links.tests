import ./plan { Crew, Task }
import ./samples { drafted, march, survey, two_surveys }

fn explained(plan: Plan, task: Name) -> Explanation { explanation(drafted(plan), task) }

test "a milestone is explained by name" {
  found = explained(two_surveys(), "clinic-ready")
  expect found.links.map(each => each.text) == [
    "clinic-ready waited for clinic-survey until 2027-03-13.",
    "clinic-survey lost 2 days to the calendar for surveyors.",
    "clinic-survey needed 1 of the 1 surveyors on 2027-03-05, but school-survey had 1.",
  ]
  expect found.start == march(13)
  expect found.origin == Origin { task: "school-survey", kind: :today, date: march(1) }
}

test "each gap is put down to a crew that was away" {
  var joint = Task { ..survey("joint", "school", 3), permit: march(4) }
  joint.crews["inspectors"] = 1
  crews = [
    Crew { name: "inspectors", count: 1, closed: [Span { from: march(8), through: march(9) }] },
    Crew { name: "surveyors", count: 1 },
  ]
  found = explained(Plan { ..two_surveys(), crews, tasks: [joint] }, "joint")
  (weekend, closure) = ([Span { from: march(6), through: march(7) }], crews[0].closed)
  expect found.links.map(each => each.reason.value) == [
    :calendar_gap(CalendarGap { crew: "surveyors", needed: 1, days: weekend }),
    :calendar_gap(CalendarGap { crew: "inspectors", needed: 1, days: closure }),
  ]
  expect found.origin == Origin { task: "joint", kind: :permit, date: march(4) }
}

expect explained(two_surveys(), "bridge") fails Refusal { code: :missing, .. }
