// These tests run the real main on a simulated network, disk and clock.
import json
import random { Rng }
import tasks
import time { Date }
import server/scenarios {
  set_disk_fault, checkpoint, power_loss, send_sigterm, start, wait, write_bytes, write_bytes_until,
}
import ./audit { Audit, direct_from }
import ./changes { Change, DroppedTask }
import ./links { Explanation }
import ./model
import ./plan { Crew, Extra, Name, Plan, Program, Span, Task }
import ./progress { Report }
import ./random_plans { days_after, some_changes, some_drops, some_plan, some_reports }
import ./report { Summary, TaskDates }
import ./samples { march, milestone, span, survey }
import ./update_model

with scenarios

pub fn with_server(scenario: fn()) { scenarios.run(main, settings: ["--port", "8090"], scenario) }

// Sends lines on the named connection, which stays open. Returns the events that arrive until as
// many calls have ended as there were lines.
fn send_all(connection: Str, lines: [Text]) -> List<Text> {
  reply = write_bytes_until(connection, lines.join("\n") + "\n", 1m, so_far => {
    text = so_far.bytes().utf8_lossy()
    text.ends_with("\n") and text.lines().count(event => not is_improvement(event)) >= lines.size
  })

  reply.bytes().utf8_lossy().lines().map(line => Text(line))
}

// Returns the event that ends the call, which is empty if there wasn't one.
fn send(connection: Str, line: Str) -> Text {
  send_all(connection, [line]).last_where(event => not is_improvement(event)) else ""
}

fn is_improvement(event: Str) -> Bool { event.contains(`"event":"improved"`) }
fn is_done(event: Str) -> Bool { event.contains(`"event":"done"`) }
fn number(event: Str, field: Str) -> Int { json.parse(event).at(field).int() }

// Two programs each need the only surveyor for a week. 2027-03-01 is a Monday.
const two_surveys = """
  \{"today": "2027-03-01",
  "crews": [\{"name": "surveyors", "count": 1}],
  "programs": [\{"name": "school", "priority": 2}, \{"name": "clinic"}],
  "tasks": [
  \{"name": "clinic-survey", "program": "clinic", "days": 5, "crews": \{"surveyors": 1}},
  \{"name": "clinic-ready", "program": "clinic", "days": 0, "after": ["clinic-survey"]},
  \{"name": "school-survey", "program": "school", "days": 5, "crews": \{"surveyors": 1}}]}
  """.replace("\n", " ")

fn call(id: Int, kind: Str, fields: Str) -> Text {
  "\{\"id\": {id}, \"call\": \"{kind}\", {fields}}"
}

const brief = `{"rounds": 50}`

fn upload(
  plan: Str = two_surveys,
  id: Int = 1,
  name: Str = "capital",
  effort: Str = brief,
) -> Text {
  call(id, "upload", "\"name\": \"{name}\", \"plan\": {plan}, \"effort\": {effort}")
}

fn code_of(event: Str) -> Text { json.parse(event).at("code").text() }

const capital = `"name": "capital"`
const show = `{"id": 2, "call": "schedule", "name": "capital"}`

fn trial(id: Int, change: Str, effort: Str = brief) -> Text {
  call(id, "trial", "\"name\": \"capital\", \"changes\": [{change}], \"effort\": {effort}")
}

fn shifts(event: Str) -> List<Int> {
  json.parse(event).at("programs").items().map(program => program.at("shift").int())
}

const no_search = `{"rounds": 0}`

fn adopt(trial_id: Int) -> Text { call(3, "adopt", "\"trial\": {trial_id}") }

fn saved_plan(connection: Str) -> Text { send(connection, call(5, "download", capital)) }

fn replacement(revision: Int, plan: Str) -> Text {
  upload(plan).replace(`"plan":`, "\"replaces\": {revision}, \"plan\":")
}

fn downloaded_plan(connection: Str) -> Plan {
  json.decode<Plan>(json.parse(saved_plan(connection)).at("plan").json())
}

// The date, shift and direct shift of `school`, `road` and `ready`.
fn goals(event: Str) -> List<(Date, Int?, Int?)> {
  summary = json.decode<Summary>(event)
  (summary.programs + summary.milestones).map(goal => (goal.date, goal.shift, goal.direct))
}

fn held(event: Str) -> List<Text> { json.decode<List<Text>>(json.parse(event).at("held").json()) }

// Gives a trial the fields of an update.
fn looking(line: Str, today: Date?, reports: List<Report>?) -> Text {
  var fields = copy capital
  if today is some(date) { fields.add(", \"today\": \"{date}\"") }
  if reports is some(given) { fields.add(", \"progress\": {json.encode(given)}") }
  line.replace(capital, fields)
}

const readme: [u8] = embed "../README.md"
const ministry: [u8] = embed "../examples/ministry.json"

test "README.md's calls run as shown" {
  example = ministry.utf8_lossy().replace("\n", "")
  lines = readme.utf8_lossy().lines().filter_map(line => {
    quoted = try line.strip_prefix("    echo '")?.strip_suffix("' >&3")
    quoted.replace(`'"$(tr -d '\n' < examples/ministry.json)"'`, example)
  })

  with_server(() => {
    replies = lines.map(line => send("a", line))
    expect replies.size == 8 and replies.all(is_done)
    for reply in replies[5..7] {
      expect shifts(reply) == [4, 0, 1] and held(reply) == ["bridge-piers"]
    }

    expect shifts(replies[7]) == [1, 0, 4]
    shown = json.parse(send("a", call(9, "schedule", `"trial": 8`))).at("tasks").json()
    clinic_survey = json.decode<List<TaskDates>>(shown)[4]
    expect clinic_survey.work == [span(1, 5), span(8, 8), span(10, 11)]
  })
}

fn explained(which: Str, task: Str) -> Explanation {
  json.decode<Explanation>(send("a", call(8, "explain", "{which}, \"task\": \"{task}\"")))
}

type Client = ann | bo

type Action =
  | replace(Client)
  | upload_again(Client)
  | upload_backdated(Client)
  | begin_trial(Client)
  | adopt_trial(Client)
  | advance(Client)
  | enter_progress(Client)
  | try_update(Client)
  | delete(Client)
  | look(Client)
  | lose_power

type Actions = List<Action> where it.size <= 16

// A plan as a client is shown it, and the saved revision that it is or began from.
data Version { revision: Int, audit: Audit }

// What the server should have, and what each client last saw and tried.
type Office {
  rng: Rng,
  max_tasks: Int = 8,
  saved: Version? = none,
  last_revision: Int = 0,
  seen: [Int?; 2] = [none, none],
  trials: [Version?; 2] = [none, none],
  restarts: Int = 0,
}

fn Office.send(self, client: Client, line: Str) -> Text { send("{client}{@restarts}", line) }

const quick = `{"rounds": 5}`

// Audits the schedule and the explanations that the server sends for a plan or a trial.
fn Office.audited(self, client: Client, which: Str, plan: Plan) -> Audit {
  shown = @send(client, call(2, "schedule", which))
  audit = Audit { plan, dates: json.decode<List<TaskDates>>(json.parse(shown).at("tasks").json()) }
  audit.check_schedule()
  audit.check_summary(json.decode<Summary>(shown))
  if plan.tasks.last() is some(task) {
    explained = @send(client, call(2, "explain", "{which}, \"task\": \"{task.name}\""))
    audit.check_explanation(task.name, json.decode<Explanation>(explained))
  }

  audit
}

// Expects a write to go ahead only if it's based on the saved revision, and says whether it did.
fn Office.is_accepted(self, reply: Str, based_on: Int?) -> Bool {
  if based_on == @saved?.revision {
    expect is_done(reply)
    return true
  }

  expect code_of(reply) == if @saved is none { "missing" } else { "conflict" }
  false
}

fn Office.note_save(edit self, client: Client, reply: Str, audit: Audit) {
  @last_revision += 1
  expect number(reply, "revision") == @last_revision
  if @saved?.audit is some(before) { audit.check_past(before) }

  @saved = Version { revision: @last_revision, audit }
  @seen[Int(client)] = @last_revision
}

// Uploads the saved plan again with every waiting task a day longer, or a new one if there's none.
fn Office.replace(edit self, client: Client) {
  var plan = copy @saved?.audit.plan else some_plan(edit @rng, @max_tasks)
  for edit task in plan.tasks {
    if task.started is none and task.days > 0 { task.days += 1 }
  }

  seen = @seen[Int(client)]
  line = if seen is some(revision) {
    replacement(revision, json.encode(plan))
  } else {
    upload(json.encode(plan))
  }

  reply = @send(client, line.replace(brief, quick))

  // If an adopted trial lent crews out for good, the longer tasks may not fit before they leave.
  if model.may_have_no_room(plan) and not is_done(reply) and code_of(reply) == "no_room" { return }
  if @is_accepted(reply, seen) { @note_save(client, reply, @audited(client, capital, plan)) }
}

// The same plan in another order is always accepted, and costs no more even without a search.
fn Office.upload_again(edit self, client: Client) {
  saved = @saved else return
  var plan = copy saved.audit.plan
  @rng.shuffle(edit plan.tasks)
  cost = number(@send(client, show), "cost")
  line = replacement(saved.revision, json.encode(plan))
  reply = @send(client, line.replace(brief, `{"rounds": 0}`))
  expect is_done(reply) and number(reply, "cost") <= cost
  @note_save(client, reply, @audited(client, capital, plan))
}

// An earlier date is refused as such, even if the file also lacks work that has started since, or
// has work that started after its date.
fn Office.upload_backdated(edit self, client: Client) {
  saved = @saved else return
  seen = @seen[Int(client)] else return
  var plan = copy saved.audit.plan
  plan.today = days_after(plan.today, -@rng.between(1, 10))
  if @rng.chance(0.5) {
    for edit task in plan.tasks { (task.started, task.work) = (none, none) }
  }

  reply = @send(client, replacement(seen, json.encode(plan)))
  expect not is_done(reply)
  if seen == saved.revision {
    expect code_of(reply) == "bad_call" and reply.contains("{saved.audit.plan.today}")
  } else {
    expect code_of(reply) == "conflict"
  }
}

fn Office.some_update(edit self, saved: Audit) -> (Date, List<Report>) {
  today = days_after(saved.plan.today, @rng.below(8))
  (today, some_reports(edit @rng, saved.plan, saved.dates, today))
}

fn Office.begin_trial(edit self, client: Client, with_update: Bool = false) {
  saved = @saved else return
  picked = some_changes(edit @rng, saved.audit.plan)
  rounds = if @rng.chance(0.3) { 0 } else { 5 }
  effort = "\{\"rounds\": {rounds}, \"seed\": {@rng.below(100)}}"
  line = trial(7, picked.map(change => json.encode(change)).join(","), effort)
  (today, reports) = @some_update(saved.audit)
  reply = @send(client, if with_update { looking(line, today, reports) } else { line })
  @trials[Int(client)] = none

  var from = copy saved.audit.plan
  if with_update {
    from = expect_update(reply, saved.audit, today, reports, picked) else return
  }

  if model.bad_change(from, picked) is some(code) {
    expect code_of(reply) == code.name
    return
  }

  changed = model.changed(from, picked)
  if model.changed_fault(changed) is some(code) {
    expect code_of(reply) == code.name
    return
  }

  plan = model.made_up(changed) else panic("it has no fault")
  if is_done(reply) {
    audit = @audited(client, `"trial": 7`, plan)
    audit.check_summary(json.decode<Summary>(reply), saved.audit)
    if rounds == 0 and direct_from(plan, saved.audit) is some(direct) { expect audit == direct }
    @trials[Int(client)] = Version { revision: saved.revision, audit }
  } else {
    expect code_of(reply) == "no_room" and model.may_have_no_room(plan)
  }
}

fn Office.adopt_trial(edit self, client: Client) {
  reply = @send(client, adopt(7))
  tried = @trials[Int(client)] else {
    expect code_of(reply) == "missing"
    return
  }

  if @is_accepted(reply, tried.revision) { @note_save(client, reply, tried.audit) }
}

fn Office.advance(edit self, client: Client) {
  seen = @seen[Int(client)] else return
  Audit { plan, dates } = @saved?.audit else return
  today = days_after(plan.today, @rng.below(8))
  reply =
    @send(client, call(4, "advance", "{capital}, \"revision\": {seen}, \"today\": \"{today}\""))
  if @is_accepted(reply, seen) {
    @note_save(client, reply, Audit { plan: model.advanced(plan, dates, today), dates })
  }
}

// Returns the plan that an update has to give, or none if it has to be refused, as it was.
fn expect_update(
  reply: Str,
  saved: Audit,
  today: Date,
  reports: [Report],
  changes: [Change] = [],
) -> Plan? {
  match update_model.expected(saved, today, reports) {
    :refused(codes) => {
      expect codes.any(code => code.name == code_of(reply))
      none
    }
    :sound(plan, names) => {
      if direct_from(plan, saved) is none and not is_done(reply) and code_of(reply) == "no_room" {
        expect model.may_have_no_room(plan)
        return none
      }

      left = names.filter(name => not changes.has(:drop(DroppedTask { task: name })))
      if is_done(reply) { expect held(reply) == left.map(name => Text(name)) }
      plan
    }
  }
}

// Looks at an update first, and then enters it.
fn Office.enter_progress(edit self, client: Client) {
  saved = @saved else return
  (today, reports) = @some_update(saved.audit)
  tried = @send(client, looking(trial(8, "", no_search), today, reports))
  fields = "\"revision\": {saved.revision}, {capital}"
  reply = @send(client, looking(call(4, "advance", fields), today, reports))
  plan = expect_update(reply, saved.audit, today, reports) else {
    expect code_of(tried) == code_of(reply)
    return
  }

  expect is_done(reply) and held(tried) == held(reply)
  schedule = @audited(client, `"trial": 8`, plan)
  expect schedule == (direct_from(plan, saved.audit) else schedule)
  schedule.check_summary(json.decode<Summary>(tried), saved.audit)
  expect goals(reply).map(goal => (goal.0, goal.1)) == goals(tried).map(goal => (goal.0, goal.1))
  @note_save(client, reply, schedule)
}

fn Office.act(edit self, action: Action) {
  match action {
    :replace(client) => @replace(client)
    :upload_again(client) => @upload_again(client)
    :upload_backdated(client) => @upload_backdated(client)
    :begin_trial(client) => @begin_trial(client)
    :adopt_trial(client) => @adopt_trial(client)
    :advance(client) => @advance(client)
    :enter_progress(client) => @enter_progress(client)
    :try_update(client) => @begin_trial(client, with_update: true)
    :look(client) => @seen[Int(client)] = @saved?.revision
    :delete(client) => {
      seen = @seen[Int(client)] else return
      reply = @send(client, call(4, "delete", "{capital}, \"revision\": {seen}"))
      if @is_accepted(reply, seen) { (@saved, @seen[Int(client)]) = (none, none) }
    }
    :lose_power => {
      power_loss()
      start([])
      @restarts += 1
      @trials = [none, none]
    }
  }
}

fn Office.check_saved(self, client: Client) {
  downloaded = @send(client, call(5, "download", capital))
  saved = @saved else {
    expect code_of(downloaded) == "missing"
    return
  }

  expect number(downloaded, "revision") == saved.revision
  expect json.decode<Plan>(json.parse(downloaded).at("plan").json()) == saved.audit.plan
  expect @audited(client, capital, saved.audit.plan) == saved.audit
}

test "whatever two clients do in turn, the server has just what a plain model says" (
  seed: u64,
  actions: Actions,
) {
  set_time_limit(120s)
  with_server(() => {
    var office = Office { rng: random.new(seed) }
    opening: List<Action> = [:replace(:ann), :look(:bo), :begin_trial(:bo)]
    for action in opening + actions {
      office.act(action)
      for client in Client.all { office.check_saved(client) }
    }
  })
}

// These plans are large enough that a search usually beats its first guesses.
test "after any kind of save, the same plan can be uploaded again and costs no more" (seed: u64) {
  set_time_limit(120s)
  with_server(() => {
    var office = Office { rng: random.new(seed), max_tasks: 30 }
    actions: List<Action> = [
      :replace(:ann),
      :begin_trial(:ann),
      :adopt_trial(:ann),
      :advance(:ann),
      :enter_progress(:ann),
      :try_update(:ann),
      :adopt_trial(:ann),
    ]
    for action in actions.first_items(office.rng.between(1, actions.size)) { office.act(action) }
    office.upload_again(:bo)
  })
}

test "after any drops are adopted, the download lacks them and can be uploaded again" (seed: u64) {
  set_time_limit(120s)
  with_server(() => {
    var office = Office { rng: random.new(seed), max_tasks: 15 }
    opening: List<Action> = [:replace(:ann), :enter_progress(:ann)]
    for action in opening { office.act(action) }
    before = downloaded_plan("a")
    picked = some_drops(edit office.rng, before)
    _ = send("a", trial(7, picked.map(change => json.encode(change)).join(","), quick))
    adopted = send("a", adopt(7))
    office.note_save(:ann, adopted, office.audited(:ann, capital, model.changed(before, picked)))
    office.check_saved(:bo)
    office.upload_again(:bo)
  })
}

test "however far work has got, no upload sets the date back" (seed: u64) {
  set_time_limit(120s)
  with_server(() => {
    var office = Office { rng: random.new(seed) }
    opening: List<Action> = [:replace(:ann), :look(:bo), :advance(:ann), :advance(:ann)]
    for action in opening { office.act(action) }
    for client in Client.all { office.upload_backdated(client) }
    office.check_saved(:ann)
  })
}
