import ./refusal { Refusal }
import ./samples { march, milestone, survey, two_surveys }

fn with_task(take task: plan.Task) -> Plan {
  var changed = two_surveys()
  changed.tasks.insert(0, task)
  changed
}

fn complaint(about: Plan) -> Text {
  _ = resolve(about) catch Refusal(refusal) {
    expect refusal.code == :bad_plan
    return refusal.message
  }

  "accepted"
}

test "names become positions, and each task is ordered after its prerequisites" {
  opening = plan.Task { ..milestone("open", "clinic", ["clinic-ready"]), permit: march(4) }
  resolved = resolve(with_task(opening))
  expect resolved.tasks[0] == Task { program: 1, days: 0, after: [2], permit: 3 }
  expect resolved.tasks[3] == Task { program: 0, days: 5, needs: [Need { crew: 0, count: 1 }] }
  expect resolved.order.filter(id => id != 3) == [1, 2, 0]
  expect resolved.on_duty[0][4..8] == [1, 0, 0, 1]
}

test "a name has to mean exactly one thing" {
  expect complaint(with_task(survey("clinic-ready", "clinic", 1)))
    == "there are two tasks named clinic-ready"
  expect complaint(with_task(survey("a", "bridge", 1)))
    == "a names the program bridge, which isn't in the plan"
  expect complaint(with_task(survey("a", "clinic", 1, ["b"])))
    == "a names the task b, which isn't in the plan"
  expect complaint(Plan { ..two_surveys(), crews: [] })
    == "clinic-survey names the crew surveyors, which isn't in the plan"
}

test "tasks can't wait for each other, or for themselves" {
  var circular = two_surveys()
  circular.tasks[0].after = ["clinic-ready"]
  expect complaint(circular).ends_with("in a circle: clinic-survey, clinic-ready")
  expect complaint(with_task(survey("a", "clinic", 1, ["a"]))).ends_with("in a circle: a")
}

test "a milestone can't need crews" {
  expect complaint(with_task(survey("a", "clinic", 0))) == "a takes no days, so it can't need crews"
}

test "a plan has to fit the calendar and the server" {
  last_year = Date { year: 9999, month: 1, day: 1 }
  expect complaint(Plan { ..two_surveys(), today: last_year }).ends_with("too far in the future")

  tasks = List.filled_by(101, i => survey("t{i}", "clinic", 2_500))
  expect complaint(Plan { ..two_surveys(), tasks: tasks[..100] }) == "accepted"
  expect complaint(Plan { ..two_surveys(), tasks }).ends_with("working days in all")
}

test "a plan can't have too many prerequisites" {
  var tangled = two_surveys()
  after = List<Name>.filled(1_000, "clinic-survey")
  for i in 0..100 { tangled.tasks.push(milestone("m{i}", "clinic", after)) }
  expect complaint(tangled).ends_with("prerequisites in all")
  tangled.tasks[1].after = []
  expect complaint(tangled) == "accepted"
}
