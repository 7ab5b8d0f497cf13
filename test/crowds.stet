// Calls the built server while other clients take all the memory that they can.
import exec
import json
import net
import random
import settings
import tasks
import ./driver { Client }
import ./filling {
  expect_plans, had_room, last_update, no_search, some_plan, tight_server, upload_copies, wide,
  with_empty_server,
}
import /src/report { Report }

const empty_trial = `"name": "p0", "changes": [], ` + no_search

// Each of these clients asks for 32 trials of p0, one at a time. Returns how many were done before
// the first that was `full`.
fn hold_trials(edit clients: [Client]) -> Size {
  var had_rooms = List<Bool>()
  for edit client in clients {
    for id in 0..32 {
      had_rooms.push(had_room(client.outcome(id, "trial", empty_trial)))
    }
  }

  had_rooms.find(false) else had_rooms.size
}

fn advance_beside_ended_trials(port: net.Port) {
  server = with_empty_server(port, 512)
  _ = upload_copies(port, wide(100, 100), 1)
  var planners = List.filled_by(2, _ => Client(port)), office = Client(port)
  done = hold_trials(edit planners)
  if done < 16 { panic("it only had room for {done} trials") }
  _ = office.call("advance", `"name": "p0", "revision": 1, "today": "2027-03-08"`)
  _ = exec.stop(server, :kill, 10s)
}

fn explain_beside_ended_trials(port: net.Port) {
  server = with_empty_server(port, 256)
  _ = upload_copies(port, wide(5_000, 100), 1)
  var planners = List.filled_by(4, _ => Client(port)), office = Client(port)
  _ = hold_trials(edit planners)
  _ = office.call("explain", `"name": "p0", "task": "t4999"`)
  _ = exec.stop(server, :kill, 10s)
}

// The ways in which a client that has gone quiet can still hold memory.
type Hoard = ended_trials | running_trials | running_uploads | last_look

// Returns false once it has been refused.
fn hoard(edit client: Client, what: Hoard, plan: Str) -> Bool {
  endless = `"effort": {"rounds": 1000000000, "seconds": 600}`
  if what is :last_look {
    return had_room(client.outcome(1, "schedule", `"name": "p0"`))
  }

  for id in 0..16 {
    match what {
      :running_trials => client.send(id, "trial", `"name": "p0", "changes": [], ` + endless)
      :running_uploads => client.send(id, "upload", "\"name\": \"u\", {endless}, \"plan\": {plan}")
      else => client.send(id, "trial", empty_trial)
    }

    // A search holds its memory from its first event on.
    var event = client.next_event_or_refusal()
    while event.at("id").int() != id { event = client.next_event_or_refusal() }
    if event.at("code").as_text() is some(code) { return had_room(code) }
  }

  true
}

fn serve_the_office_whatever_others_hold(port: net.Port, what: Hoard, seed: u64) {
  var rng = random.new(seed)
  plan = some_plan(edit rng)
  (server, memory, saved) = tight_server(port, plan, 3)

  // It takes one connection for each 8M.
  var others = List.filled_by(memory / 8 - 4, _ => Client(port)), office = Client(port)
  encoded = json.encode(plan)
  for edit client in others {
    if not hoard(edit client, what, encoded) { break }
  }

  for (name, revision) in expect_plans(edit office, saved) {
    _ = office.call("explain", "{name}, \"task\": \"{plan.tasks[0].name}\"")
    _ = office.call("advance", "{name}, {revision}, {last_update}")
    _ = office.call("schedule", name)
    _ = office.call("download", name)
  }

  _ = exec.stop(server, :kill, 10s)
}

// The plan is small, but each trial's reports give it 150,000 spans of work.
fn advance_beside_swollen_trials(port: net.Port) {
  server = with_empty_server(port, 256)
  var plan = wide(100, 1)
  (plan.crews[0].count, plan.crews[0].weekdays) = (100, [:mon, :wed, :fri])
  _ = upload_copies(port, plan, 1)
  reports = json.encode(plan.tasks.map(task => Report { task: task.name, left: 1_500 }))
  update = "\"today\": \"2027-03-02\", \"progress\": {reports}"
  var planners = List.filled_by(4, _ => Client(port)), office = Client(port)
  _ = office.upload("large", wide(5_000, 100))
  for client in planners {
    for id in 0..16 { client.send(id, "trial", "{empty_trial}, {update}") }
  }

  for edit client in planners {
    for _ in 0..16 { _ = had_room(client.next_outcome()) }
  }

  _ = office.call("advance", `"name": "large", "revision": 2, ` + last_update)
  _ = exec.stop(server, :kill, 10s)
}

// Together, these calls need several times the memory that there is.
fn answer_every_call_in_a_rush(port: net.Port) {
  server = with_empty_server(port, 256)
  _ = upload_copies(port, wide(5_000, 100), 1)
  calls = [
    ("trial", empty_trial),
    ("explain", `"name": "p0", "task": "t4999"`),
    ("schedule", `"name": "p0"`),
    ("download", `"name": "p0"`),
  ]
  var clients = List.filled_by(24, _ => Client(port))
  for i, client in clients {
    for id in 0..8 {
      (kind, fields) = calls[(i + id) % calls.size]
      client.send(id, kind, fields)
    }
  }

  tasks.each(edit clients, (_, client) => {
    for _ in 0..8 { _ = had_room(client.next_outcome()) }
  })

  _ = exec.stop(server, :kill, 10s)
}

fn main() {
  port = settings.port("PORT") else panic("PORT isn't set")
  advance_beside_ended_trials(port)
  explain_beside_ended_trials(port)
  advance_beside_swollen_trials(port)
  for seed in 0..8 {
    serve_the_office_whatever_others_hold(port, Hoard.all[seed % 4], u64(seed))
  }

  answer_every_call_in_a_rush(port)
}
