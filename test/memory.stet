// Runs the built server with little memory. A scene in src/main.tests has no such limit.
import exec
import io
import json
import net
import random { Rng }
import settings
import tasks
import time { Date }
import ./driver { Client, launch, start_server }
import /src/plan { Crew, Extra, Name, Plan, Program, Span, Task }

const march_1 = Date { year: 2027, month: 3, day: 1 }
const no_search = `"effort": {"rounds": 0}`
const last_update = `"today": "2050-01-01", "progress": []`
const empty_trial = `"name": "p0", "changes": [], ` + no_search

// Tasks of five days that each need one of these kinds of crew, in turn.
fn wide(tasks: Size, crews: Size) -> Plan {
  Plan {
    today: march_1,
    crews: List.filled_by(crews, i => Crew { name: "c{i}", count: 50 }),
    programs: [Program { name: "roads" }],
    tasks: List.filled_by(tasks, i => {
      var task = Task { name: "t{i}", program: "roads", days: 5 }
      task.crews["c{i % crews}"] = 1
      task
    }),
  }
}

// Any of its lists may be what takes the memory, and its work may take far more once it's listed.
fn some_plan(edit rng: Rng) -> Plan {
  width = pick(edit rng, [1, 64])
  periods = pick(edit rng, [0, 0, 257, 500])
  crews = List.filled_by(pick(edit rng, [1, 8, 33, 100]), i => Crew {
    name: "c{i}".pad_start(width, '_'),
    count: 1_000,
    weekdays: [:mon, :wed, :fri],
    closed: List.filled(periods, Span { from: march_1, through: march_1 }),
    extra: List.filled(periods, Extra { count: 1 }),
  })

  size = pick(edit rng, [130, 1_025, 5_000])
  days = min(pick(edit rng, [1, 17, 1_025]), 250_000 / size)
  needs = min(pick(edit rng, [1, 5, 8]), crews.size)
  prerequisites = min(pick(edit rng, [0, 17, 65]), 100_000 / size)
  names = List<Name>.filled_by(size, i => "t{i}".pad_start(width, '_'))
  program = Program { name: "p".repeat(width) }
  tasks = List.filled_by(size, i => {
    var task = Task { name: names[i], program: program.name, days }
    for k in 0..needs { task.crews[crews[(i + k) % crews.size].name] = 1 }
    if i >= prerequisites { task.after = names[..prerequisites] }
    task
  })

  Plan { today: march_1, crews, programs: [program], tasks }
}

fn pick(edit rng: Rng, choices: [Int]) -> Int { choices[rng.below(choices.size)] }

fn with_empty_server(port: net.Port, memory: Int) -> exec.Child {
  io.remove_tree("data")
  start_server(port, memory)
}

// Says whether the call was done. Its only other right answer is `full`.
fn had_room(outcome: Str) -> Bool {
  if outcome != "done" and outcome != "full" { panic("a call was refused as {outcome}") }
  outcome == "done"
}

// Uploads copies of a plan as p0, p1 and so on until one is `full`, and returns how many it saved.
fn upload_copies(port: net.Port, plan: Plan, at_most: Size) -> Size {
  var client = Client(port)
  fields = "{no_search}, \"plan\": {json.encode(plan)}"
  for i in 0..at_most {
    if not had_room(client.outcome(1, "upload", "\"name\": \"p{i}\", {fields}")) { return i }
  }

  at_most
}

// Starts a server with the lowest of a few limits that takes the plan at all, and uploads copies of
// it. Also returns that limit, and how many copies it saved.
fn tight_server(port: net.Port, plan: Plan, at_most: Size) -> (exec.Child, Int, Size) {
  for memory in [96, 128, 160, 200, 256, 320, 400, 512] {
    server = with_empty_server(port, memory)
    saved = upload_copies(port, plan, at_most)
    if saved > 0 { return (server, memory, saved) }
    _ = exec.stop(server, :kill, 10s)
  }

  panic("512M has no room for one plan")
}

// Returns the fields that name each plan and its revision, in the order of the names.
fn expect_plans(edit client: Client, count: Size) -> List<(Text, Text)> {
  listed = client.call("plans", "").at("plans").items().list()
  if listed.map(row => row.at("name").text()) != List.filled_by(count, i => "p{i}").sorted() {
    panic("it lists {listed.size} plans, but confirmed {count}")
  }

  listed.map(row => {
    ("\"name\": {row.at("name").json()}", "\"revision\": {row.at("revision").int()}")
  })
}

fn restart_when_full(port: net.Port, is_killed: Bool) {
  server = with_empty_server(port, 512)
  saved = upload_copies(port, wide(5_000, 1), 200)
  if saved < 50 { panic("it only had room for {saved} plans") }
  _ = exec.stop(server, if is_killed { :kill } else { :term }, 10s)

  restarted = start_server(port, 512)
  var client = Client(port)
  _ = expect_plans(edit client, saved)
  _ = client.call("download", `"name": "p0"`)
  _ = client.call("advance", `"name": "p1", "revision": 2, "today": "2027-03-08"`)
  _ = client.call("delete", `"name": "p2", "revision": 3`)
  _ = exec.stop(restarted, :kill, 10s)
}

// After each restart, it does to every plan something that needs more memory than the last time.
fn serve_all_that_was_confirmed(port: net.Port, seed: u64) {
  var rng = random.new(seed)
  plan = some_plan(edit rng)
  (first_server, memory, saved) = tight_server(port, plan, 1_000)
  var server = first_server
  for calls in [["advance", "download"], ["download", "delete"]] {
    _ = exec.stop(server, :kill, 10s)
    server = start_server(port, memory)
    var client = Client(port)
    for (name, revision) in expect_plans(edit client, saved) {
      for kind in calls {
        _ = client.call(kind, match kind {
          "download" => name
          "delete" => "{name}, {revision}"
          else => "{name}, {revision}, {last_update}"
        })
      }
    }
  }

  _ = exec.stop(server, :kill, 10s)
}

fn restart_with_too_little(port: net.Port) {
  server = with_empty_server(port, 4_096)
  if upload_copies(port, wide(5_000, 1), 200) < 200 { panic("it refused a plan at 4G") }
  _ = exec.stop(server, :term, 10s)

  starved = launch(port, 256, :file("starved.log", :truncate))
  if Exec.stream(starved, :output)?.next() is not none { panic("it listens without the memory") }
  if Exec.wait(starved) is not :exited(1..=255)
      or not io.read("starved.log").contains("STET_MEMORY=") {
    panic("it didn't fail and ask for more memory")
  }

  restarted = start_server(port, 4_096)
  var client = Client(port)
  _ = expect_plans(edit client, 200)
  _ = exec.stop(restarted, :kill, 10s)
}

// Each of these clients asks for 32 trials of p0, one at a time. Returns how many were done before
// the first that was `full`.
fn hold_trials(edit clients: [Client]) -> Size {
  var had_rooms = List<Bool>()
  for edit client in clients {
    for id in 0..32 {
      had_rooms.push(had_room(client.outcome(id, "trial", empty_trial)))
    }
  }

  had_rooms.find(false) else had_rooms.size
}

fn advance_beside_ended_trials(port: net.Port) {
  server = with_empty_server(port, 512)
  _ = upload_copies(port, wide(100, 100), 1)
  var planners = List.filled_by(2, _ => Client(port)), office = Client(port)
  done = hold_trials(edit planners)
  if done < 16 { panic("it only had room for {done} trials") }
  _ = office.call("advance", `"name": "p0", "revision": 1, "today": "2027-03-08"`)
  _ = exec.stop(server, :kill, 10s)
}

fn explain_beside_ended_trials(port: net.Port) {
  server = with_empty_server(port, 256)
  _ = upload_copies(port, wide(5_000, 100), 1)
  var planners = List.filled_by(4, _ => Client(port)), office = Client(port)
  _ = hold_trials(edit planners)
  _ = office.call("explain", `"name": "p0", "task": "t4999"`)
  _ = exec.stop(server, :kill, 10s)
}

// The ways in which a client that has gone quiet can still hold memory.
type Hoard = ended_trials | running_trials | running_uploads | last_look

// Returns false once it has been refused.
fn hoard(edit client: Client, what: Hoard, plan: Str) -> Bool {
  endless = `"effort": {"rounds": 1000000000, "seconds": 600}`
  if what is :last_look {
    return had_room(client.outcome(1, "schedule", `"name": "p0"`))
  }

  for id in 0..16 {
    match what {
      :running_trials => client.send(id, "trial", `"name": "p0", "changes": [], ` + endless)
      :running_uploads => client.send(id, "upload", "\"name\": \"u\", {endless}, \"plan\": {plan}")
      else => client.send(id, "trial", empty_trial)
    }

    // A search holds its memory from its first event on.
    var event = client.next_event_or_refusal()
    while event.at("id").int() != id { event = client.next_event_or_refusal() }
    if event.at("code").as_text() is some(code) { return had_room(code) }
  }

  true
}

fn serve_the_office_whatever_others_hold(port: net.Port, what: Hoard, seed: u64) {
  var rng = random.new(seed)
  plan = some_plan(edit rng)
  (server, memory, saved) = tight_server(port, plan, 3)

  // It takes one connection for each 8M.
  var others = List.filled_by(memory / 8 - 4, _ => Client(port)), office = Client(port)
  encoded = json.encode(plan)
  for edit client in others {
    if not hoard(edit client, what, encoded) { break }
  }

  for (name, revision) in expect_plans(edit office, saved) {
    _ = office.call("explain", "{name}, \"task\": \"{plan.tasks[0].name}\"")
    _ = office.call("advance", "{name}, {revision}, {last_update}")
    _ = office.call("schedule", name)
    _ = office.call("download", name)
  }

  _ = exec.stop(server, :kill, 10s)
}

// Together, these calls need several times the memory that there is.
fn answer_every_call_in_a_rush(port: net.Port) {
  server = with_empty_server(port, 256)
  _ = upload_copies(port, wide(5_000, 100), 1)
  calls = [
    ("trial", empty_trial),
    ("explain", `"name": "p0", "task": "t4999"`),
    ("schedule", `"name": "p0"`),
    ("download", `"name": "p0"`),
  ]
  var clients = List.filled_by(24, _ => Client(port))
  for i, client in clients {
    for id in 0..8 {
      (kind, fields) = calls[(i + id) % calls.size]
      client.send(id, kind, fields)
    }
  }

  tasks.each(edit clients, (_, client) => {
    for _ in 0..8 { _ = had_room(client.next_outcome()) }
  })

  _ = exec.stop(server, :kill, 10s)
}

fn main() {
  port = settings.port("PORT") else panic("PORT isn't set")
  for is_killed in [false, true] { restart_when_full(port, is_killed) }
  restart_with_too_little(port)
  for seed in 0..8 { serve_all_that_was_confirmed(port, u64(seed)) }
  advance_beside_ended_trials(port)
  explain_beside_ended_trials(port)
  for seed in 0..8 {
    serve_the_office_whatever_others_hold(port, Hoard.all[seed % 4], u64(seed))
  }

  answer_every_call_in_a_rush(port)
}
