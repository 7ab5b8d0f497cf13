// Runs the built server with little memory. A scene in src/main.tests has no such limit.
import exec
import io
import json
import net
import settings
import time { Date }
import ./driver { Client, launch, start_server }
import /src/plan { Crew, Plan, Program, Task }

const march_1 = Date { year: 2027, month: 3, day: 1 }
const no_search = `"effort": {"rounds": 0}`

// Tasks of five days that each need one of these kinds of crew, in turn.
fn wide(tasks: Size, crews: Size) -> Plan {
  Plan {
    today: march_1,
    crews: List.filled_by(crews, i => Crew { name: "c{i}", count: 50 }),
    programs: [Program { name: "roads" }],
    tasks: List.filled_by(tasks, i => {
      var task = Task { name: "t{i}", program: "roads", days: 5 }
      task.crews["c{i % crews}"] = 1
      task
    }),
  }
}

fn with_empty_server(port: net.Port, memory: Int) -> exec.Child {
  io.remove_tree("data")
  start_server(port, memory)
}

// Says whether the call was done. Its only other right answer is `full`.
fn had_room(outcome: Str) -> Bool {
  if outcome != "done" and outcome != "full" { panic("a call was refused as {outcome}") }
  outcome == "done"
}

// Uploads copies of a plan as p0, p1 and so on until one is `full`, and returns how many it saved.
fn upload_copies(port: net.Port, plan: Plan, at_most: Size) -> Size {
  var client = Client(port)
  fields = "{no_search}, \"plan\": {json.encode(plan)}"
  for i in 0..at_most {
    if not had_room(client.outcome(1, "upload", "\"name\": \"p{i}\", {fields}")) { return i }
  }

  at_most
}

// Returns the fields that name each plan and its revision, in the order of the names.
fn expect_plans(edit client: Client, count: Size) -> List<Text> {
  listed = client.call("plans", "").at("plans").items().list()
  if listed.map(row => row.at("name").text()) != List.filled_by(count, i => "p{i}").sorted() {
    panic("it lists {listed.size} plans, but confirmed {count}")
  }

  listed.map(row => "\"name\": {row.at("name").json()}, \"revision\": {row.at("revision").int()}")
}

fn restart_when_full(port: net.Port, is_killed: Bool) {
  server = with_empty_server(port, 512)
  saved = upload_copies(port, wide(5_000, 1), 200)
  if saved < 50 { panic("it only had room for {saved} plans") }
  _ = exec.stop(server, if is_killed { :kill } else { :term }, 10s)

  restarted = start_server(port, 512)
  var client = Client(port)
  _ = expect_plans(edit client, saved)
  _ = client.call("download", `"name": "p0"`)
  _ = client.call("advance", `"name": "p1", "revision": 2, "today": "2027-03-08"`)
  _ = client.call("delete", `"name": "p2", "revision": 3`)
  _ = exec.stop(restarted, :kill, 10s)
}

fn restart_with_too_little(port: net.Port) {
  server = with_empty_server(port, 4_096)
  if upload_copies(port, wide(5_000, 1), 200) < 200 { panic("it refused a plan at 4G") }
  _ = exec.stop(server, :term, 10s)

  starved = launch(port, 256, :file("starved.log", :truncate))
  if Exec.stream(starved, :output)?.next() is not none { panic("it listens without the memory") }
  if Exec.wait(starved) is not :exited(1..=255)
      or not io.read("starved.log").contains("STET_MEMORY=") {
    panic("it didn't fail and ask for more memory")
  }

  restarted = start_server(port, 4_096)
  var client = Client(port)
  _ = expect_plans(edit client, 200)
  _ = exec.stop(restarted, :kill, 10s)
}

fn main() {
  port = settings.port("PORT") else panic("PORT isn't set")
  for is_killed in [false, true] { restart_when_full(port, is_killed) }
  restart_with_too_little(port)
}
