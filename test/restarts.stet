// Restarts the built server once it's full of plans.
import exec
import io
import json
import net
import random
import settings
import ./driver { Client, launch, start_server }
import ./filling {
  expect_plans, last_update, no_search, some_plan, tight_server, upload_copies, wide,
  with_empty_server,
}

fn restart_when_full(port: net.Port, is_killed: Bool) {
  server = with_empty_server(port, 512)
  saved = upload_copies(port, wide(5_000, 1), 200)
  if saved < 50 { panic("it only had room for {saved} plans") }
  _ = exec.stop(server, if is_killed { :kill } else { :term }, 10s)

  restarted = start_server(port, 512)
  var client = Client(port)
  _ = expect_plans(edit client, saved)
  _ = client.call("download", `"name": "p0"`)
  _ = client.call("advance", `"name": "p1", "revision": 2, "today": "2027-03-08"`)
  _ = client.call("delete", `"name": "p2", "revision": 3`)
  _ = exec.stop(restarted, :kill, 10s)
}

// After each restart, it does to every plan something that needs more memory than the last time.
fn serve_all_that_was_confirmed(port: net.Port, seed: u64) {
  var rng = random.new(seed)
  plan = some_plan(edit rng)
  (tight, least, _) = tight_server(port, plan, 1)
  _ = exec.stop(tight, :kill, 10s)
  memory = least + 16 * rng.between(1, 4)
  var server = with_empty_server(port, memory)
  saved = upload_copies(port, plan, 1_000)
  for calls in [["advance", "download"], ["download", "delete"]] {
    _ = exec.stop(server, :kill, 10s)
    server = start_server(port, memory)
    var client = Client(port)
    for (name, revision) in expect_plans(edit client, saved) {
      for kind in calls {
        _ = client.call(kind, match kind {
          "download" => name
          "delete" => "{name}, {revision}"
          else => "{name}, {revision}, {last_update}"
        })
      }
    }
  }

  _ = exec.stop(server, :kill, 10s)
}

fn restart_with_too_little(port: net.Port) {
  server = with_empty_server(port, 4_096)
  if upload_copies(port, wide(5_000, 1), 200) < 200 { panic("it refused a plan at 4G") }
  _ = exec.stop(server, :term, 10s)

  starved = launch(port, 256, :file("starved.log", :truncate))
  if Exec.stream(starved, :output)?.next() is not none { panic("it listens without the memory") }
  if Exec.wait(starved) is not :exited(1..=255)
      or not io.read("starved.log").contains("STET_MEMORY=") {
    panic("it didn't fail and ask for more memory")
  }

  restarted = start_server(port, 4_096)
  var client = Client(port)
  _ = expect_plans(edit client, 200)
  _ = exec.stop(restarted, :kill, 10s)
}

// The plans are over their share of the limit, but not so far that the server won't start.
fn restart_over_the_plans_share(port: net.Port) {
  server = with_empty_server(port, 4_096)
  _ = upload_copies(port, wide(5_000, 1), 80)
  _ = exec.stop(server, :term, 10s)

  restarted = start_server(port, 512)
  var client = Client(port)
  _ = expect_plans(edit client, 80)
  overrun = `"name": "p1", "today": "2027-03-02", "progress": [{"task": "t0", "left": 100}]`
  calls: List<(Text, Text, Text)> = [
    ("upload", "\"name\": \"p80\", {no_search}, \"plan\": {json.encode(wide(5_000, 1))}", "full"),
    ("advance", `"name": "p0", "revision": 1, "today": "2027-03-08"`, "done"),
    ("advance", overrun + `, "revision": 2`, "full"),
    ("advance", overrun + `, "revision": 1`, "conflict"),
    ("delete", `"name": "p2", "revision": 3`, "done"),
  ]
  for (kind, fields, expected) in calls {
    outcome = client.outcome(1, kind, fields)
    if outcome != expected { panic("{kind} was {outcome}, and not {expected}") }
  }

  if client.call("download", `"name": "p1"`).at("revision").int() != 2 {
    panic("it saved an advance that it refused")
  }

  _ = exec.stop(restarted, :kill, 10s)
}

fn main() {
  port = settings.port("PORT") else panic("PORT isn't set")
  for is_killed in [false, true] { restart_when_full(port, is_killed) }
  restart_with_too_little(port)
  restart_over_the_plans_share(port)
  for seed in 0..8 { serve_all_that_was_confirmed(port, u64(seed)) }
}
