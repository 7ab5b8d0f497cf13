import json
import ./plan { Crew, Extra, Name, Plan, Program, Span, Task, Weekday, max_periods }
import ./resolve { max_prerequisites, max_working_days }
import ./samples { march }

// No plan within the limits has longer JSON than this, though it isn't itself a sound one.
fn wordiest_plan() -> Plan {
  name: Name = "n".repeat(64)
  day = Span { from: march(1), through: march(1) }
  crew = Crew {
    name,
    count: 1_000,
    weekdays: Weekday.all,
    closed: List.filled(max_periods, day),
    extra: List.filled(max_periods, Extra { count: -1_000, from: march(1), through: march(1) }),
  }

  var task = Task {
    name,
    program: name,
    days: 3_000,
    after: List.filled(max_prerequisites.ceil_div(5_000), name),
    permit: march(1),
    started: march(1),
    work: List.filled(max_working_days.ceil_div(5_000), day),
  }

  for i in 0..8 { task.crews["{i}".repeat(64)] = 1_000 }
  Plan {
    today: march(1),
    crews: List.filled(100, crew),
    programs: List.filled(200, Program { name, priority: 1_000 }),
    tasks: List.filled(5_000, task),
  }
}

test "any plan that can be downloaded fits in an upload, with room for the call's other fields" {
  expect json.encode(wordiest_plan()).size + 1_000 <= max_line_size
}
