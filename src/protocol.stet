// The wire format. A call is one line of JSON, and so is each event that answers it.
import format { Flat }
import json { Json }
import time { Date }
import ./changes { Change }
import ./draft { default_seed }
import ./plan { Name, Plan }
import ./refusal { Refusal, refuse }
import ./report { Report }
import ./state { Revision }

// The client numbers its calls, and each event carries the number of the call that it answers.
// The range is what every JSON reader keeps exact.
pub type CallId = Int where 0 <= it < 1 << 53

// A search ends at whichever limit comes first.
pub data Effort {
  rounds: Size where it <= 1_000_000_000 = 2_000,
  seconds: Size where it <= 600 = 30,
  seed: u64 = default_seed,
}

// To replace a saved plan, give the revision that it's at.
pub data Upload {
  name: Name,
  plan: Frozen<Plan>,
  replaces: Revision? = none,
  effort: Effort = Effort {},
}

pub data BeginTrial {
  name: Name,
  today: Date? = none,
  progress: List<Report>? = none,
  changes: List<Change> where it.size <= 1_000,
  effort: Effort = Effort {},
}

pub data Stop { search: CallId }
pub data Adopt { trial: CallId }
pub data Advance { name: Name, revision: Revision, today: Date, progress: List<Report>? = none }
pub data Download { name: Name }
pub data Delete { name: Name, revision: Revision }

// These are about either a saved plan, or the trial that an earlier call began.
pub data Show { name: Name? = none, trial: CallId? = none }
pub data Explain { name: Name? = none, trial: CallId? = none, task: Name }

pub type Call =
  | upload(Upload)
  | trial(BeginTrial)
  | stop(Stop)
  | adopt(Adopt)
  | advance(Advance)
  | schedule(Show)
  | explain(Explain)
  | plans
  | download(Download)
  | delete(Delete)

Call is Json { tag = :member("call") }

data Envelope is Json { id: CallId }
data Request is Json { id: CallId, call: Flat<Call> }

// Returns none if the line isn't from a client of this protocol.
pub fn read_id(line: [u8]) -> CallId? { json.try_decode<Envelope>(try line.utf8())?.id }

data Heading is Json { call: Text }

// Whether the line is an upload or a trial, even one whose other fields are bad.
pub fn asks_for_search(line: [u8]) -> Bool {
  json.try_decode<Heading>(line.utf8() else return false)?.call is some("upload" | "trial")
}

// A misspelled field is refused, since ignoring one could drop a prerequisite.
pub fn read_call(line: [u8]) -> Call fails Refusal {
  request = json.decode_strict<Request>(line) catch e { refuse(:bad_call, "{e}") }
  request.call.value
}

// Every call ends with exactly one `done` or `refused`.
type Kind = improved | done | refused

data Event<T> { id: CallId?, event: Kind, body: Flat<T> }

Event<T: Json> is Json

// An event as it's sent. It's shared, so that once it has been made it needs no more memory.
pub type Line = Frozen<Text>

fn event<T: Json + Copy + Owned>(id: CallId?, kind: Kind, take body: T) -> Line {
  Frozen.of(json.encode(Event { id, event: kind, body: Flat(body) }) + "\n")
}

pub fn improved<T: Json + Copy + Owned>(id: CallId, take body: T) -> Line {
  event(id, :improved, body)
}

pub fn done<T: Json + Copy + Owned>(id: CallId, take body: T) -> Line { event(id, :done, body) }

// A refusal with no id is about the whole connection, which then closes.
pub fn refused(id: CallId?, refusal: Refusal) -> Line { event(id, :refused, refusal) }
