// Makes the line for each kind of call. The fields' names are spelled out here, and not taken from
// src/protocol.stet, so that a test fails if one of them changes.
import json { Json }
import time { Date }
import ../plan { Name, Plan }
import ../report { Report }
import ../samples { march, two_surveys }

// One field of a JSON object.
fn field<T: Json>(name: Str, value: T) -> Text { "\"{name}\": {json.encode(value)}" }

fn optional<T: Json>(name: Str, value: T?) -> Text? { field(name, try value) }

fn object(fields: [Text?]) -> Text { "\{{fields.filter_map(given => given).join(", ")}}" }

// A test only uses this for a call that's malformed on purpose.
pub fn call(id: Int, kind: Text, fields: [Text?] = []) -> Text {
  heading: List<Text?> = [field("id", id), field("call", kind)]
  object(heading + fields)
}

pub data Effort is Json { rounds: Int? = none, seconds: Int? = none, seed: u64? = none }

pub const usual = Effort {}
pub const no_search = Effort { rounds: 0 }
pub const brief = Effort { rounds: 50 }
pub const endless = Effort { rounds: 1_000_000_000 }

// Calls are about the plan of this name, unless they're given another.
const capital: Text = "capital"

pub fn upload(
  plan: Plan = two_surveys(),
  replaces: Int? = none,
  effort: Effort = brief,
  name: Text = capital,
  id: Int = 1,
) -> Text {
  call(id, "upload", [
    field("name", name),
    field("plan", plan),
    optional("replaces", replaces),
    field("effort", effort),
  ])
}

pub fn trial(
  id: Int,
  changes: [Text] = [],
  effort: Effort = brief,
  today: Date? = none,
  progress: List<Report>? = none,
  name: Text = capital,
) -> Text {
  call(id, "trial", [
    field("name", name),
    optional("today", today),
    optional("progress", progress),
    "\"changes\": [{changes.join(", ")}]",
    field("effort", effort),
  ])
}

pub fn stop(search: Int, id: Int = 6) -> Text { call(id, "stop", [field("search", search)]) }

pub fn adopt(trial_id: Int, id: Int = 3) -> Text { call(id, "adopt", [field("trial", trial_id)]) }

pub fn advance(today: Date, progress: List<Report>? = none, revision: Int = 1) -> Text {
  call(4, "advance", [
    field("name", capital),
    field("revision", revision),
    field("today", today),
    optional("progress", progress),
  ])
}

// The schedule that a call asks about.
pub type Subject = saved(Text) | trial(Int)

pub const saved_plan = Subject.saved(capital)

fn Subject.field(self) -> Text {
  match self {
    :saved(name) => field("name", name)
    :trial(id) => field("trial", id)
  }
}

pub fn schedule(subject: Subject = saved_plan, id: Int = 2) -> Text {
  call(id, "schedule", [subject.field()])
}

pub fn explain(task: Text, subject: Subject = saved_plan) -> Text {
  call(9, "explain", [subject.field(), field("task", task)])
}

pub fn plans() -> Text { call(6, "plans") }

pub fn download() -> Text { call(5, "download", [field("name", capital)]) }

pub fn delete(revision: Int) -> Text {
  call(4, "delete", [field("name", capital), field("revision", revision)])
}

// These make a trial's changes.
fn change(kind: Text, fields: [Text?]) -> Text {
  heading: List<Text?> = [field("kind", kind)]
  object(heading + fields)
}

pub fn more_crews(crew: Text, count: Int, from: Date? = none, through: Date? = none) -> Text {
  change("crews", [
    field("crew", crew),
    field("count", count),
    optional("from", from),
    optional("through", through),
  ])
}

pub fn new_permit(task: Text, date: Date) -> Text {
  change("permit", [field("task", task), field("date", date)])
}

pub fn new_priority(program: Text, priority: Int) -> Text {
  change("priority", [field("program", program), field("priority", priority)])
}

pub fn new_duration(task: Text, days: Int) -> Text {
  change("duration", [field("task", task), field("days", days)])
}

pub fn dropping(task: Text) -> Text { change("drop", [field("task", task)]) }

pub fn surveyor_lent(from: Date? = none, through: Date? = none) -> Text {
  more_crews("surveyors", -1, from, through)
}

// The usual changes to `two_surveys`.
pub const extra_crew = more_crews("surveyors", 1)
pub const late_permit = new_permit("school-survey", march(10))
pub const urgent_clinic = new_priority("clinic", 3)

// A report on a task, in which a date is given as its day in March.
pub fn on(task: Name, started: Int? = none, finished: Int? = none, left: Int? = none) -> Report {
  Report { task, started: started.map(march), finished: finished.map(march), left }
}

pub fn waiting(task: Name) -> Report { Report { task, waiting: true } }
