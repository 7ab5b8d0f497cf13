// Fills a server that has little memory. A scene in src/scenes has no such limit.
import exec
import io
import json
import net
import random { Rng }
import time { Date }
import ./driver { Client, start_server }
import /src/plan { Crew, Extra, Name, Plan, Program, Span, Task }

const march_1 = Date { year: 2027, month: 3, day: 1 }
pub const no_search = `"effort": {"rounds": 0}`
pub const last_update = `"today": "2050-01-01", "progress": []`

// Tasks of five days that each need one of these kinds of crew, in turn.
pub fn wide(tasks: Size, crews: Size) -> Plan {
  Plan {
    today: march_1,
    crews: List.filled_by(crews, i => Crew { name: "c{i}", count: 50 }),
    programs: [Program { name: "roads" }],
    tasks: List.filled_by(tasks, i => {
      var task = Task { name: "t{i}", program: "roads", days: 5 }
      task.crews["c{i % crews}"] = 1
      task
    }),
  }
}

// Any of its lists may be what takes the memory, and its work may take far more once it's listed.
pub fn some_plan(edit rng: Rng) -> Plan {
  width = pick(edit rng, [1, 64])
  periods = pick(edit rng, [0, 0, 257, 500])
  crews = List.filled_by(pick(edit rng, [1, 8, 33, 100]), i => Crew {
    name: "c{i}".pad_start(width, '_'),
    count: 1_000,
    weekdays: [:mon, :wed, :fri],
    closed: List.filled(periods, Span { from: march_1, through: march_1 }),
    extra: List.filled(periods, Extra { count: 1 }),
  })

  size = pick(edit rng, [130, 1_025, 5_000])
  days = min(pick(edit rng, [1, 17, 1_025]), 250_000 / size)
  needs = min(pick(edit rng, [1, 5, 8]), crews.size)
  prerequisites = min(pick(edit rng, [0, 17, 65]), 100_000 / size)
  names = List<Name>.filled_by(size, i => "t{i}".pad_start(width, '_'))
  program = Program { name: "p".repeat(width) }
  tasks = List.filled_by(size, i => {
    var task = Task { name: names[i], program: program.name, days }
    for k in 0..needs { task.crews[crews[(i + k) % crews.size].name] = 1 }
    if i >= prerequisites { task.after = names[..prerequisites] }
    task
  })

  Plan { today: march_1, crews, programs: [program], tasks }
}

fn pick(edit rng: Rng, choices: [Int]) -> Int { choices[rng.below(choices.size)] }

pub fn with_empty_server(port: net.Port, memory: Int) -> exec.Child {
  io.remove_tree("data")
  start_server(port, memory)
}

// Says whether the call was done. Its only other right answer is `full`.
pub fn had_room(outcome: Str) -> Bool {
  if outcome != "done" and outcome != "full" { panic("a call was refused as {outcome}") }
  outcome == "done"
}

// Uploads copies of a plan as p0, p1 and so on until one is `full`, and returns how many it saved.
pub fn upload_copies(port: net.Port, plan: Plan, at_most: Size) -> Size {
  var client = Client(port)
  fields = "{no_search}, \"plan\": {json.encode(plan)}"
  for i in 0..at_most {
    if not had_room(client.outcome(1, "upload", "\"name\": \"p{i}\", {fields}")) { return i }
  }

  at_most
}

// Starts a server with the lowest of a few limits that takes the plan at all, and uploads copies of
// it. Also returns that limit, and how many copies it saved.
pub fn tight_server(port: net.Port, plan: Plan, at_most: Size) -> (exec.Child, Int, Size) {
  for memory in [96, 128, 160, 200, 256, 320, 400, 512] {
    server = with_empty_server(port, memory)
    saved = upload_copies(port, plan, at_most)
    if saved > 0 { return (server, memory, saved) }
    _ = exec.stop(server, :kill, 10s)
  }

  panic("512M has no room for one plan")
}

// Returns the fields that name each plan and its revision, in the order of the names.
pub fn expect_plans(edit client: Client, count: Size) -> List<(Text, Text)> {
  listed = client.call("plans", "").at("plans").items().list()
  if listed.map(row => row.at("name").text()) != List.filled_by(count, i => "p{i}").sorted() {
    panic("it lists {listed.size} plans, but confirmed {count}")
  }

  listed.map(row => {
    ("\"name\": {row.at("name").json()}", "\"revision\": {row.at("revision").int()}")
  })
}
