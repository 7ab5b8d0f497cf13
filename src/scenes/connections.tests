// Lines that are malformed, and the ways in which a connection ends.
import net
import server/scenarios { checkpoint, send_sigterm, wait, write_bytes }
import ../main { with_server }
import ../samples { many_surveys, march, site_and_route }
import ./events { Event, endings, events_in, send }
import ./requests {
  Effort, call, endless, late_permit, new_permit, plans, schedule, stop, trial, upload, usual,
}

with scenarios

// An upload whose parts a test can spoil in ways that a Plan can't hold.
fn handwritten_upload(
  today: Str = "2027-03-01",
  crew: Str = `"count": 1`,
  task: Str = `"name": "a", "days": 5, "after": []`,
) -> Text {
  plan = """
    \{"today": "{today}", "crews": [\{"name": "s", {crew}}], "programs": [\{"name": "p"}],
    "tasks": [\{"program": "p", "crews": \{"s": 1}, {task}}]}
    """
  call(1, "upload", [`"name": "capital"`, "\"plan\": {plan.lines().join(" ")}"])
}

// Sends text on a new connection and at once shuts down its sending side, as `nc -N` does.
fn half_closed(text: Str) -> net.Conn {
  socket = net.connect("127.0.0.1", scenarios.port)
  socket.add(text.bytes)
  Net.shutdown(socket)
  socket
}

fn events_until_closed(socket: net.Conn) -> List<Event> {
  var received = List<u8>()
  while socket.next() is some(bytes) { received.extend(bytes) }
  events_in(received)
}

type Piped = new_plan | taken_name | good_trial | bad_trial | bad_field | look | stop_first
type Pipeline = List<Piped> where it.size <= 16

// The call, and the code of its refusal if it has to get one.
fn piped_call(id: Int, piped: Piped) -> (Text, Text?) {
  match piped {
    :new_plan => (upload(many_surveys(), name: "plan{id}", id: id), none)
    :taken_name => (upload(id: id), "conflict")
    :good_trial => (trial(id, [late_permit]), none)
    :bad_trial => (trial(id, [new_permit("site", march(3))]), "missing")
    :bad_field => (call(id, "upload", [`"name": "capital"`, `"plan": {}`]), "bad_call")
    :look => (schedule(id: id), none)
    :stop_first => (stop(0, id), none)
  }
}

test "a call with a bad field is refused, and the connection stays open" {
  spoiled = each(
    handwritten_upload(task: `"name": "a", "days": 5, "afetr": []`),
    handwritten_upload(task: `"name": "a", "days": -5`),
    handwritten_upload(task: `"name": "a b", "days": 5`),
    handwritten_upload(today: "2027-02-30"),
    handwritten_upload(
      crew: `"count": 1, "closed": [{"from": "2027-03-02", "through": "2027-03-01"}]`
    ),
  )
  with_server(() => {
    expect send("a", spoiled).code() == "bad_call"
    sound = send("a", handwritten_upload())
    expect sound.is_done() and sound.cost() == 500
  })
}

test "a line that isn't a call closes the connection, and the lines after it aren't run" {
  with_server(() => {
    reply = write_bytes("stranger", "HELLO\n{upload()}\n", 1s)
    expect events_in(reply.bytes()).map(event => event.code()) == ["bad_call"]
    expect reply.is_closed()
    expect send("a", upload()).is_done()
  })
}

test "reusing the id of a running search closes the connection, and that abandons the search" {
  with_server(() => {
    reply = write_bytes("a", "{upload(effort: endless)}\n{upload()}\n", 1s)
    expect reply.bytes().contains("call 1 is still running") and reply.is_closed()
    expect send("b", schedule()).code() == "missing"
  })
}

test "an upload and a trial run to their ends after the client shuts down its sending side" {
  with_server(() => {
    _ = send("a", upload(site_and_route()))
    lines = [
      upload(site_and_route(), effort: usual, name: "piped"),
      trial(7, [new_permit("site", march(3))], usual),
    ]
    ended = endings(events_until_closed(half_closed(lines.join("\n") + "\n")))
    expect ended.map(event => (event.id(), event.cost())).sorted() == [(1, 2_200), (7, 2_900)]
    expect send("a", plans()).json("plans").contains(`"name":"piped"`)
  })
}

test "whatever a client sends before it stops sending, each whole call gets one last event" (
  pipeline: Pipeline,
  ends_mid_line: Bool,
) {
  set_time_limit(120s)
  with_server(() => {
    _ = send("a", upload())
    sent = List.filled_by(pipeline.size, id => piped_call(id, pipeline[id]))
    text = sent.map(((line, _)) => line + "\n").join("")
      + if ends_mid_line { `{"id": 9` } else { "" }
    ended = endings(events_until_closed(half_closed(text))).sorted_by(event => event.id())
    expect ended.size == sent.size
    listed = send("a", plans()).json("plans")
    for id, event in ended {
      expect event.id() == id
      expect if sent[id].1 is some(code) { event.code() == code } else { event.is_done() }
      expect listed.contains("\"plan{id}\"") == (pipeline[id] is :new_plan)
    }
  })
}

test "once an event can't be delivered, the searches are abandoned" {
  with_server(() => {
    Net.close(half_closed(upload(many_surveys(), effort: Effort { rounds: 300 }) + "\n"))
    wait(5s)
    expect send("a", schedule()).code() == "missing"
  })
}

test "a shutdown doesn't wait for an idle client, and tells it why" {
  with_server(() => {
    _ = send("a", upload())
    since = checkpoint()
    send_sigterm()
    expect since.exit_codes() == [0]
    expect checkpoint().at - since.at < 1000
    expect events_in(write_bytes("a", "", 1s).bytes()).map(event => event.code()) == ["closing"]
  })
}
