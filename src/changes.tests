import ./samples { drafted, march, milestone, survey, two_surveys }
import ./views

// The start of the clinic's survey, and of the school's.
fn starts_after(changes: Str, plan: Plan = two_surveys()) -> (Date, Date) {
  dates = views.task_dates(drafted(apply(plan, json.decode_strict<List<Change>>(changes))))
  (dates[0].start, dates[2].start)
}

expect starts_after("[]") == (march(8), march(1))

test "an extra crew lets both programs go ahead, from the day that it arrives" {
  expect starts_after(`[{"kind": "crews", "crew": "surveyors", "count": 1}]`)
    == (march(1), march(1))
  expect starts_after(`[{"kind": "crews", "crew": "surveyors", "count": 1, "from": "2027-03-03"}]`)
    == (march(3), march(1))
}

test "a late permit lets the other program go first" {
  expect starts_after(`[{"kind": "permit", "task": "school-survey", "date": "2027-03-10"}]`)
    == (march(1), march(10))
}

test "a new priority changes who gets the crew" {
  expect starts_after(`[{"kind": "priority", "program": "clinic", "priority": 3}]`)
    == (march(1), march(8))
}

test "a longer task holds the crew for longer" {
  expect starts_after(`[{"kind": "duration", "task": "school-survey", "days": 7}]`)
    == (march(10), march(1))
}

test "a change has to name something in the plan" {
  change = each(
    `[{"kind": "crews", "crew": "x", "count": 1}]`,
    `[{"kind": "permit", "task": "x", "date": "2027-03-10"}]`,
    `[{"kind": "priority", "program": "x", "priority": 3}]`,
  )
  expect starts_after(change) fails Refusal { code: :missing, .. }
}

test "a change that would move started work is refused" {
  var under_way = two_surveys()
  under_way.tasks[0].started = march(1)
  change = each(
    `[{"kind": "crews", "crew": "surveyors", "count": -1, "through": "2027-03-02"}]`,
    `[{"kind": "permit", "task": "clinic-survey", "date": "2027-03-10"}]`,
    `[{"kind": "duration", "task": "clinic-survey", "days": 6}]`,
  )
  expect starts_after(change, drafted(under_way).plan) fails Refusal { code: :started, .. }
}

test "a crew's calendar can't grow without limit" {
  more = Change.crews(MoreCrews { crew: "surveyors", extra: Flat(Extra { count: 1 }) })
  expect apply(two_surveys(), List.filled(501, more)) fails Refusal { code: :bad_plan, .. }
}

fn dropping(names: [Name]) -> List<Change> { names.map(task => Change.drop(DroppedTask { task })) }

// The footings take no crews, so only `after` keeps the walls from going up with them.
fn chain() -> Plan {
  tasks: List<Task> = [
    Task { name: "footings", program: "school", days: 7 },
    Task { ..survey("check", "school", 2, ["footings"]), permit: march(15) },
    milestone("approved", "school", ["check", "check"]),
    Task { name: "walls", program: "school", days: 3, after: ["approved"] },
  ]
  Plan { ..two_surveys(), tasks }
}

test "what came after dropped tasks waits for what came before them, but not for their permits" {
  names = each<List<Name>>(["check"], ["check", "approved"], ["approved", "check"])
  expect drafted(apply(chain(), dropping(names))).start_dates().last() == march(8)
}

test "a prerequisite that's passed on is listed once" {
  var plan = chain()
  plan.tasks[2].after.push("footings")
  expect apply(plan, dropping(["check"])).tasks[1].after == ["footings"]
}

test "every task can be dropped" {
  emptied = apply(chain(), dropping(chain().tasks.map(task => task.name)))
  expect emptied == Plan { ..chain(), tasks: [] } and drafted(emptied).cost() == 0
}

// A thousand milestones lead to `gate`, and `followers` more come after it.
fn funnel(followers: Int) -> Plan {
  var tasks = List.filled_by(1_000, i => milestone("a{i}", "school", []))
  tasks.push(milestone("gate", "school", tasks.map(task => task.name)))
  for i in 0..followers { tasks.push(milestone("b{i}", "school", ["gate"])) }
  Plan { ..two_surveys(), tasks }
}

test "a drop can take a plan up to the limits on prerequisites, but not past them" {
  gate = dropping(["gate"])
  expect apply(funnel(100), gate).tasks.sum(task => task.after.size) == 100_000
  expect apply(funnel(101), gate) fails Refusal { code: :bad_plan, .. }

  var crowded = funnel(2)
  crowded.tasks[1_002].after.push("b0")
  expect apply(crowded, gate) fails Refusal { code: :bad_plan, .. }
}
