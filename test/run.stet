// Runs the built server at its limits, with real sockets, threads and a real kill. Tests of
// behavior, races and disk failures are in src/scenes.
import exec
import json
import net
import settings
import time { Date }
import ./driver { Client, start_server }
import /src/plan { Crew, Extra, Name, Plan, Program, Span, Task, Weekday }
import /src/report { Report }

fn day(n: Int) -> Date {
  Date { year: 2027, month: 3, day: 1 }.plus_days(n) else panic("too late")
}

// Every list is as long as it may be, and so is the total of working days.
fn largest_plan() -> Plan {
  crews = List.filled_by(100, i => Crew {
    name: "c{i}",
    count: 9,
    closed: List.filled_by(500, k => Span {
      from: day(21 * k + i % 9),
      through: day(21 * k + i % 9),
    }),
    extra: List.filled_by(499, k => Extra { count: 1 - 2 * (k % 2), from: day(k) }),
  })

  tasks = List.filled_by(5_000, i => {
    var task = Task { name: "t{i}", program: "p{i / 25}", days: 50 }
    for crew in [i % 97, 97 + i % 3] {
      if crew < 97 or i % 20 == 0 { task.crews["c{crew}"] = 1 }
    }

    if i % 25 >= 5 {
      task.after = List<Name>.filled_by(25, k => "t{i / 5 * 5 - 1 - k % 5}")
    }

    task
  })

  programs = List.filled_by(200, i => Program { name: "p{i}", priority: 1 + i * 7 % 1_000 })
  Plan { today: day(0), crews, programs, tasks }
}

// The largest plan with long names, and crews that never work two days running. Once its work has
// started, each working day is listed as a span of its own.
fn wordy_plan() -> Plan {
  var plan = largest_plan()
  for edit crew in plan.crews { (crew.count, crew.weekdays) = (30, [:mon, :wed, :fri]) }
  for edit task in plan.tasks {
    task.name = task.name.pad_start(64, '_')
    for edit name in task.after { name = name.pad_start(64, '_') }
  }

  plan
}

// Every task waits for the one crew, so the last one's explanation goes through them all.
fn longest_queue() -> Plan {
  tasks = List.filled_by(5_000, i => {
    var task = Task { name: "t{i}", program: "p", days: 1 }
    task.crews["c"] = 1
    task
  })

  Plan {
    today: day(0),
    crews: [Crew { name: "c", count: 1 }],
    programs: [Program { name: "p" }],
    tasks,
  }
}

// Few tasks, but each takes almost 30 years, since the last of its crews only works on Mondays.
fn slowest_rounds() -> Plan {
  crews = List.filled_by(8, i => {
    Crew { name: "c{i}", count: 1_000, weekdays: if i < 7 { Weekday.all } else { [:mon] } }
  })

  tasks = List.filled_by(166, i => {
    var task = Task { name: "t{i}", program: "p", days: 1_500 }
    for crew in crews { task.crews[crew.name] = 1 }
    task
  })

  Plan { today: day(0), crews, programs: [Program { name: "p" }], tasks }
}

// The inspectors leave in time only if the schools go first, but the roads matter more.
fn roads_and_schools(sites: Size, crews: Int, inspectors_leave: Date) -> Plan {
  var tasks = List<Task>()
  for (program, survey_days, check_days) in [("roads", 10, 1), ("schools", 1, 9)] {
    for i in 0..sites {
      var survey = Task { name: "{program}-survey-{i}", program, days: survey_days }
      var check = Task { name: "{program}-check-{i}", program, days: check_days }
      survey.crews["surveyors"] = 1
      check.crews["inspectors"] = 1
      check.after.push(survey.name)
      tasks.append([survey, check])
    }
  }

  hire = Extra { count: crews, through: inspectors_leave }
  Plan {
    today: day(0),
    crews: [
      Crew { name: "surveyors", count: crews },
      Crew { name: "inspectors", count: 0, extra: [hire] },
    ],
    programs: [Program { name: "roads", priority: 2 }, Program { name: "schools" }],
    tasks,
  }
}

// None of these trials would end for ten minutes, so each reply shows that they share the server.
fn explain_during_trials(edit client: Client, port: net.Port) {
  effort = `"effort": {"rounds": 1000000000, "seconds": 600}`
  for id in 0..16 {
    change = "\{\"kind\": \"crews\", \"crew\": \"c97\", \"count\": {id}}"
    client.send(id, "trial", "\"name\": \"largest\", \"changes\": [{change}], {effort}")
  }

  var heard_from = Set<Int>()
  while heard_from.size < 16 { heard_from.add(client.next_event().at("id").int()) }

  var other = Client(port)
  _ = other.call("explain", `"name": "largest", "task": "t4999"`)
  _ = client.call("explain", `"trial": 3, "task": "t4999"`)
  for id in 0..16 {
    client.send(100, "stop", "\"search\": {id}")
    if client.wait_for(id).at("ended_by").text() != "stop" { panic("a trial ended by itself") }
  }
}

// Reports on every task of the largest plan, and then takes its crews away for a month.
fn update_everything(edit client: Client) {
  downloaded = client.call("download", `"name": "largest"`)
  plan = json.decode<Plan>(downloaded.at("plan").json())
  reports = plan.tasks.map(task => {
    Report { task: task.name, waiting: task.started is none, started: task.started }
  })

  update = "\"name\": \"largest\", \"today\": \"2028-03-08\", \"progress\": {json.encode(reports)}"
  _ = client.call("trial", update + `, "changes": [], "effort": {"rounds": 0}`)
  tried = client.call("schedule", `"trial": 100`).at("tasks").json()
  revision = downloaded.at("revision").int()
  saved = client.call("advance", "{update}, \"revision\": {revision}").at("revision").int()
  if client.call("schedule", `"name": "largest"`).at("tasks").json() != tried {
    panic("the update wasn't saved as its trial showed it")
  }

  var closed = json.decode<Plan>(client.call("download", `"name": "largest"`).at("plan").json())
  for edit crew in closed.crews {
    crew.closed[499] = Span { from: day(380), through: day(410) }
  }

  fields = "\"replaces\": {saved}, \"plan\": {json.encode(closed)}"
  _ = client.call("upload", `"name": "largest", "effort": {"rounds": 0}, ` + fields)
}

// Drops as many tasks as a trial can, each from the middle of a chain.
fn drop_a_thousand(edit client: Client) {
  _ = client.upload("thinned", largest_plan())
  dropped = List.filled_by(1_000, i => "t{i / 5 * 25 + 10 + i % 5}")
  changes = dropped.map(name => "\{\"kind\": \"drop\", \"task\": \"{name}\"}").join(",")
  _ = client.call(
    "trial",
    `"name": "thinned", "effort": {"rounds": 5}, ` + "\"changes\": [{changes}]",
  )
  _ = client.call("adopt", `"trial": 100`)
  plan = json.decode<Plan>(client.call("download", `"name": "thinned"`).at("plan").json())
  if plan.tasks.size != 4_000 or plan.tasks.any(task => dropped.has(task.name)) {
    panic("the wrong tasks were dropped")
  }

  _ = client.upload("thinned-copy", plan)
}

fn search_for_a_second(edit client: Client) {
  _ = client.upload("slow", slowest_rounds())
  began = Clock.monotonic()
  _ = client.call("trial", `"name": "slow", "changes": [], "effort": {"seconds": 1}`)
  taken = Clock.monotonic() - began
  if taken > 8s { panic("a search of one second took {taken}") }
}

// A hundred rounds take the built server under a second, and are the same work on any machine. Each
// search is stopped once it has a schedule.
fn find_room_with_any_seed(edit client: Client) {
  plans = [
    roads_and_schools(1_000, 10, Date { year: 2032, month: 3, day: 22 }),
    roads_and_schools(400, 1, Date { year: 2049, month: 2, day: 1 }),
  ]
  for i, plan in plans {
    for seed in 0..10 {
      fields = "\"name\": \"sound-{i}-{seed}\", \"effort\": \{\"rounds\": 100, \"seed\": {seed}}"
      client.send(1, "upload", "{fields}, \"plan\": {json.encode(plan)}")
      _ = client.next_event()
      client.send(2, "stop", `"search": 1`)
      _ = client.wait_for(1)
    }
  }
}

fn give_up_in_time(edit client: Client) {
  plan = json.encode(roads_and_schools(1_000, 10, Date { year: 2030, month: 3, day: 22 }))
  effort = `"effort": {"seconds": 3, "rounds": 1000000000}`
  began = Clock.monotonic()
  client.send(1, "upload", "\"name\": \"unsound\", {effort}, \"plan\": {plan}")
  var event = client.next_event_or_refusal()
  while event.at("id").int() != 1 { event = client.next_event_or_refusal() }
  taken = Clock.monotonic() - began
  if event.at("code").text() != "no_room" or not 3s <= taken <= 10s {
    panic("a search of 3 seconds ended after {taken} with {event.json()}")
  }
}

fn upload_a_download(edit client: Client) {
  revision = client.upload("wordy", wordy_plan())
  _ = client.call(
    "advance",
    "\"name\": \"wordy\", \"revision\": {revision}, \"today\": \"2050-01-01\"",
  )
  plan = client.call("download", `"name": "wordy"`).at("plan").json()
  _ = client.upload("copy", json.decode<Plan>(plan))
}

// Uploads a plan whose first schedule is its best, so that the search is then quiet until its time
// is up. The client at once shuts down its sending side.
fn pipe_upload(port: net.Port, name: Str, seconds: Int) -> Client {
  plan = json.encode(Plan { ..longest_queue(), tasks: longest_queue().tasks[..2] })
  effort = "\"effort\": \{\"rounds\": 1000000000, \"seconds\": {seconds}}"
  client = Client(port)
  client.send(1, "upload", "\"name\": \"{name}\", {effort}, \"plan\": {plan}")
  Net.shutdown(client.socket)
  client
}

// If the search of the client that has gone went on, it would be saved before the other one ends.
fn wait_only_for_a_listener(edit client: Client, port: net.Port) {
  Net.close(pipe_upload(port, "gone", 2).socket)
  var listener = pipe_upload(port, "piped", 3)
  if listener.wait_for(1).at("ended_by").text() != "seconds" {
    panic("a piped upload was cut short")
  }

  if listener.socket.next() is not none { panic("the server sent more after its last event") }
  saved = client.call("plans", "").at("plans").json()
  if not saved.contains(`"piped"`) or saved.contains(`"gone"`) { panic("the plans are {saved}") }
}

fn main() {
  port = settings.port("PORT") else panic("PORT isn't set")
  first_server = start_server(port)
  var client = Client(port)

  _ = client.upload("queue", longest_queue())
  links = client.call("explain", `"name": "queue", "task": "t4999"`).at("links").items().list()
  shortages = links.count(link => link.at("kind").as_text() == "crew_shortage")
  if shortages != 4_999 { panic("the queue's explanation has {shortages} shortages") }

  _ = client.upload("largest", largest_plan())
  explain_during_trials(edit client, port)
  tried = client.call("schedule", `"trial": 3`).at("tasks").json()
  _ = client.call("adopt", `"trial": 3`)
  _ = client.call("advance", `"name": "largest", "revision": 3, "today": "2028-03-01"`)

  _ = exec.stop(first_server, :kill, 10s)
  second_server = start_server(port)
  client = Client(port)
  if client.call("schedule", `"name": "largest"`).at("tasks").json() != tried {
    panic("the adopted schedule didn't survive a kill")
  }

  update_everything(edit client)
  drop_a_thousand(edit client)
  search_for_a_second(edit client)
  find_room_with_any_seed(edit client)
  give_up_in_time(edit client)
  upload_a_download(edit client)
  wait_only_for_a_listener(edit client, port)

  client.send(1, "trial", `"name": "largest", "changes": [], "effort": {"rounds": 1000000000}`)
  _ = client.next_event()
  var piped = pipe_upload(port, "endless", 600)
  _ = piped.next_event()
  began = Clock.monotonic()
  if exec.stop(second_server, :term, 10s) is not :exited(0) {
    panic("the server didn't stop cleanly during a search")
  }

  // If the shutdown had waited, it would have gone on for most of its four seconds.
  taken = Clock.monotonic() - began
  if taken > 2500ms { panic("the shutdown took {taken}") }
  if not piped.socket.next_line(edit piped.lines) or not piped.lines.line().contains("closing") {
    panic("a client that had stopped sending wasn't told of the shutdown")
  }
}
