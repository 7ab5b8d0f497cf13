// Plans that the tests of several modules share.
import random
import time { Date }
import ./draft { Draft }
import ./plan { Crew, CrewsNeeded, Extra, Name, Plan, Program, Span, Task, WorkingDays }
import ./scenario { Scenario }

// 2027-03-01 is a Monday.
pub fn march(day: Int) -> Date { Date.of(2027, 3, day) else panic("it's a day in March") }

pub fn span(from: Int, through: Int) -> Span { Span { from: march(from), through: march(through) } }

pub fn survey(name: Name, program: Name, days: WorkingDays, after: [Name] = []) -> Task {
  Task { name, program, days, crews: Map<Name, CrewsNeeded>.of_pairs([("surveyors", 1)]), after }
}

pub fn milestone(name: Name, program: Name, after: [Name]) -> Task {
  Task { name, program, days: 0, after }
}

// These tasks of the program `p` share one surveyor.
pub fn plan_of(tasks: [Task], today: Int = 1) -> Plan {
  crews = [Crew { name: "surveyors", count: 1 }]
  Plan { today: march(today), crews, programs: [Program { name: "p" }], tasks }
}

// Two programs each need the only surveyor for a week, and the school matters more.
pub fn two_surveys() -> Plan {
  Plan {
    today: march(1),
    crews: [Crew { name: "surveyors", count: 1 }],
    programs: [Program { name: "school", priority: 2 }, Program { name: "clinic" }],
    tasks: [
      survey("clinic-survey", "clinic", 5),
      milestone("clinic-ready", "clinic", ["clinic-survey"]),
      survey("school-survey", "school", 5),
    ],
  }
}

// Two surveys with no milestone. `site` gets 1 to 5 March, and `route` 8 to 12.
pub fn site_and_route() -> Plan {
  Plan {
    ..two_surveys(),
    programs: [Program { name: "school", priority: 2 }, Program { name: "road" }],
    tasks: [survey("site", "school", 5), survey("route", "road", 5)],
  }
}

// The same, with the milestone `ready` after `site`.
pub fn site_ready_route() -> Plan {
  var plan = site_and_route()
  plan.tasks.insert(1, milestone("ready", "school", ["site"]))
  plan
}

// Work is best done in a different order from the one that the rules of thumb pick.
pub fn many_surveys() -> Plan {
  var rng = random.new(2)
  tasks = List.filled_by(24, i => {
    after: List<Name> = if i >= 6 { ["t{i - 3 * rng.between(1, 2)}"] } else { [] }
    var task = survey("t{i}", "p{i % 3}", rng.between(1, 9), after)
    task.crews["surveyors"] = rng.between(1, 3)
    task
  })

  programs = List.filled_by(3, i => Program { name: "p{i}", priority: i + 1 })
  Plan { today: march(1), crews: [Crew { name: "surveyors", count: 4 }], programs, tasks }
}

// The crane is hired for the second week, so the bridge has to be surveyed before the school.
pub fn crane_week() -> Plan {
  hire = Extra { count: 1, from: march(8), through: march(12) }
  var lift = Task { name: "lift", program: "bridge", days: 3, after: ["bridge-survey"] }
  lift.crews["cranes"] = 1
  Plan {
    today: march(1),
    crews: [Crew { name: "surveyors", count: 1 }, Crew { name: "cranes", count: 0, extra: [hire] }],
    programs: [Program { name: "school", priority: 5 }, Program { name: "bridge" }],
    tasks: [survey("school-survey", "school", 10), survey("bridge-survey", "bridge", 5), lift],
  }
}

// A plan's first schedule, before any search.
pub fn drafted(plan: Plan) -> Scenario { Draft(Frozen.of(plan)).schedule_or_give_up().best }
