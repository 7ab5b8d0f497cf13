// Sends calls, and reads the events that answer them.
import json { Json }
import time { Date }
import server/scenarios { write_bytes_until }
import ../links { Explanation }
import ../plan { Name, Plan, Span }
import ../views { Summary, TaskDates }

// One line from the server.
pub data Event { text: Text }

pub fn events_in(received: [u8]) -> List<Event> {
  received.utf8_lossy().lines().map(line => Event { text: line })
}

// Sends lines on the named connection, which stays open. Returns the events that arrive until as
// many calls have ended as there were lines.
pub fn send_all(connection: Str, lines: [Text]) -> List<Event> {
  reply = write_bytes_until(connection, lines.join("\n") + "\n", 1m, so_far => {
    so_far.bytes().ends_with("\n") and endings(events_in(so_far.bytes())).size >= lines.size
  })

  events_in(reply.bytes())
}

// Returns the event that ends the call, which is empty if there wasn't one.
pub fn send(connection: Str, line: Str) -> Event {
  endings(send_all(connection, [line])).last() else Event { text: "" }
}

// Just the events that end a call.
pub fn endings(events: [Event]) -> List<Event> {
  events.filter(event => not event.is_improvement())
}

pub fn Event.is_improvement(self) -> Bool { @text.contains(`"event":"improved"`) }
pub fn Event.is_done(self) -> Bool { @text.contains(`"event":"done"`) }

// Each of these fails if the event lacks its field.
pub fn Event.json(self, field: Str) -> Text { json.parse(@text).at(field).json() }

fn Event.get<T: Json + Owned>(self, field: Str) -> T { json.parse(@text).at(field).decode<T>() }

pub fn Event.id(self) -> Int { @get<Int>("id") }
pub fn Event.code(self) -> Text { @get<Text>("code") }
pub fn Event.message(self) -> Text { @get<Text>("message") }
pub fn Event.revision(self) -> Int { @get<Int>("revision") }
pub fn Event.cost(self) -> Int { @get<Int>("cost") }
pub fn Event.step(self) -> Int { @get<Int>("step") }
pub fn Event.ended_by(self) -> Text { @get<Text>("ended_by") }
pub fn Event.was_running(self) -> Bool { @get<Bool>("was_running") }
pub fn Event.held(self) -> List<Name> { @get<List<Name>>("held") }
pub fn Event.tasks(self) -> List<TaskDates> { @get<List<TaskDates>>("tasks") }
pub fn Event.plan(self) -> Plan { json.decode_strict<Plan>(@json("plan")) }
pub fn Event.summary(self) -> Summary { json.decode<Summary>(@text) }
pub fn Event.explanation(self) -> Explanation { json.decode<Explanation>(@text) }

// Each task's name and working days.
pub fn Event.work(self) -> List<(Name, List<Span>)> { @tasks().map(row => (row.name, row.work)) }

data Goal is Json { date: Date, shift: Int? = none, direct: Int? = none }

// The date, shift and direct shift of each program, and then of each milestone.
pub fn Event.goals(self) -> List<(Date, Int?, Int?)> {
  goals = @get<List<Goal>>("programs") + @get<List<Goal>>("milestones")
  goals.map(goal => (goal.date, goal.shift, goal.direct))
}

pub fn Event.shifts(self) -> List<Int?> { @goals().map(((_, shift, _)) => shift) }
