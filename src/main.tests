// These tests run the real main on a simulated network, disk and clock.
import json
import server/scenarios { checkpoint, power_loss, send_sigterm, start, write_bytes }

with scenarios

fn with_server(scenario: fn()) { scenarios.run(main, settings: ["--port", "8090"], scenario) }

// Sends a line on the named connection, which stays open, and returns the lines that answer it.
fn send(connection: Str, line: Str) -> Text {
  write_bytes(connection, "{line}\n", 10s).bytes().utf8_lossy().trim_end()
}

// Two programs each need the only surveyor for a week. 2027-03-01 is a Monday.
const two_surveys = """
  \{"today": "2027-03-01",
  "crews": [\{"name": "surveyors", "count": 1}],
  "programs": [\{"name": "school", "priority": 2}, \{"name": "clinic"}],
  "tasks": [
  \{"name": "clinic-survey", "program": "clinic", "days": 5, "crews": \{"surveyors": 1}},
  \{"name": "clinic-ready", "program": "clinic", "days": 0, "after": ["clinic-survey"]},
  \{"name": "school-survey", "program": "school", "days": 5, "crews": \{"surveyors": 1}}]}
  """.replace("\n", " ")

fn upload(plan: Str = two_surveys) -> Text {
  `{"id": 1, "call": "upload", "name": "capital", "plan": ` + plan + "}"
}

fn code_of(event: Str) -> Text { json.parse(event).at("code").text() }

const show = `{"id": 2, "call": "schedule", "name": "capital"}`

test "an uploaded plan gets a schedule" {
  with_server(() => {
    expect code_of(send("a", show)) == "missing"
    expect send("a", upload())
      == `{"id":1,"event":"done","revision":1,"cost":2200,`
        + `"programs":[{"name":"school","date":"2027-03-06"},{"name":"clinic","date":"2027-03-13"}],`
        + `"milestones":[{"name":"clinic-ready","date":"2027-03-13"}]}`
    expect json.parse(send("b", show)).at("tasks").item(0).json()
      == `{"name":"clinic-survey","start":"2027-03-08",`
        + `"work":[{"from":"2027-03-08","through":"2027-03-12"}]}`
  })
}

test "a milestone is traced back through a prerequisite, a weekend and a busy crew" {
  with_server(() => {
    _ = send("a", upload())
    trace = json.parse(
      send("a", `{"id": 2, "call": "explain", "name": "capital", "task": "clinic-ready"}`)
    )
    expect trace.at("links").items().map(link => link.at("kind").text())
      == ["prerequisite", "calendar_gap", "crew_shortage"]
    expect trace.at("links").item(2).json()
      == `{"kind":"crew_shortage","task":"clinic-survey","text":"clinic-survey needed 1 of the 1 `
        + `surveyors on 2027-03-05, but school-survey had 1.","crew":"surveyors",`
        + `"date":"2027-03-05","needed":1,"on_duty":1,"in_use":1,"holders":["school-survey"],`
        + `"next":"school-survey"}`
    expect trace.at("origin").json()
      == `{"task":"school-survey","kind":"today","date":"2027-03-01"}`
  })
}

test "a plan and its schedule survive a power failure" {
  with_server(() => {
    expect send("before", upload()).contains(`"event":"done"`)
    schedule = send("before", show)
    power_loss()
    start([])
    expect send("after", show) == schedule
    expect code_of(send("after", upload())) == "conflict"
  })
}

test "a call with a bad field is refused, and the connection stays open" {
  with_server(() => {
    (good, bad) = each(
      (`"after"`, `"afetr"`),
      (`"days": 5`, `"days": -5`),
      ("2027-03-01", "2027-02-30"),
      ("clinic-ready", "clinic ready"),
      (`"count": 1`, `"count": 1, "closed": [{"from": "2027-03-02", "through": "2027-03-01"}]`),
    )
    expect code_of(send("a", upload(two_surveys.replace(good, bad)))) == "bad_call"
    expect send("a", upload()).contains(`"event":"done"`)
  })
}

test "a plan that contradicts itself isn't saved" {
  with_server(() => {
    expect code_of(send("a", upload(two_surveys.replace(`["clinic-survey"]`, `["x"]`))))
      == "bad_plan"
    expect send("a", upload()).contains(`"event":"done"`)
  })
}

test "a line that isn't a call closes the connection, and the lines after it aren't run" {
  with_server(() => {
    reply = write_bytes("stranger", "HELLO\n{upload()}\n", 1s)
    expect code_of(reply.bytes().utf8_lossy()) == "bad_call"
    expect reply.is_closed()
    expect send("a", upload()).contains(`"event":"done"`)
  })
}

test "a shutdown doesn't wait for an idle client" {
  with_server(() => {
    _ = send("a", upload())
    since = checkpoint()
    send_sigterm()
    expect since.exit_codes() == [0]
    expect checkpoint().at - since.at < 1000
  })
}
