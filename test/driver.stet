// What the scripts use to start the built server and call it.
import exec
import json
import net
import streams
import /src/plan { Plan }

pub unique type Client { pub socket: net.Conn, pub lines: streams.LineReader }

pub fn Client.new(port: net.Port) -> Client {
  Client {
    socket: net.connect("127.0.0.1", port),
    lines: streams.LineReader.new_fail_fast(64 << 20),
  }
}

pub fn Client.send(self, id: Int, kind: Str, fields: Str) {
  comma = if fields.is_empty() { "" } else { "," }
  @socket.add("\{\"id\": {id}, \"call\": \"{kind}\"{comma} {fields}}\n".bytes)
}

pub fn Client.next_event_or_refusal(edit self) -> json.Doc {
  if not @socket.next_line(edit @lines) { panic("the server closed the connection") }
  json.parse(@lines.line())
}

pub fn Client.next_event(edit self) -> json.Doc {
  event = @next_event_or_refusal()
  if event.at("event").text() == "refused" { panic("refused: {event.at("message").text()}") }
  event
}

// Passes over other events until this call is done.
pub fn Client.wait_for(edit self, id: Int) -> json.Doc {
  loop {
    event = @next_event()
    if event.at("id").int() == id and event.at("event").text() == "done" { return event }
  }
}

pub fn Client.call(edit self, kind: Str, fields: Str) -> json.Doc {
  @send(100, kind, fields)
  @wait_for(100)
}

// Waits for a call's last event, and returns "done" or the code of its refusal.
pub fn Client.next_outcome(edit self) -> Text {
  loop {
    event = @next_event_or_refusal()
    if event.at("event").text() == "improved" { continue }
    return event.at("code").as_text() else "done"
  }
}

pub fn Client.outcome(edit self, id: Int, kind: Str, fields: Str) -> Text {
  @send(id, kind, fields)
  @next_outcome()
}

// Returns the new revision.
pub fn Client.upload(edit self, name: Str, plan: Plan) -> Int {
  effort = `"effort": {"rounds": 5}`
  @call("upload", "\"name\": \"{name}\", {effort}, \"plan\": {json.encode(plan)}")
    .at("revision")
    .int()
}

// `memory` is its limit in MiB.
pub fn launch(port: net.Port, memory: Int?, error: exec.Stdio) -> exec.Child {
  program = Env.get("PROGRAM") else panic("PROGRAM isn't set")
  command = exec.any_program(program, ["--port", "{port}"])
  var start = exec.Start { output: :pipe, error }
  if memory is some(limit) { start.settings.push(exec.any_env("STET_MEMORY", "{limit}M")) }
  :started(server) = exec.start(command, start) else panic("the server didn't start")
  server
}

pub fn start_server(port: net.Port, memory: Int? = none) -> exec.Child {
  server = launch(port, memory, :inherit)
  if Exec.stream(server, :output)?.next() is none { panic("the server didn't start") }
  server
}
