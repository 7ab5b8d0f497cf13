// A plan as the project office writes it, with names and dates. Each range is part of a type, so
// it's checked where a plan is read, from a client or from the disk.
import json { Json }
import time { Date }

pub const max_periods = 500
pub const max_after = 1_000

pub type Name = Text where is_name(it), "must be 1 to 64 letters, digits, '-', '_' or '.'"
pub type CrewCount = Int where 0 <= it <= 1_000
pub type CrewsNeeded = Int where 1 <= it <= 1_000
pub type CrewsAdded = Int where -1_000 <= it <= 1_000
pub type Priority = Int where 1 <= it <= 1_000
pub type WorkingDays = Int where 0 <= it <= 3_000

fn is_name(text: Str) -> Bool {
  1 <= text.size <= 64
    and text.bytes.all(c => c.is_letter() or c.is_digit() or c is '-' | '_' | '.')
}

pub type Weekday = mon | tue | wed | thu | fri | sat | sun

// Both days are included.
pub data Span { from: Date, through: Date } where from <= through, "can't end before it begins"

// Claims give a date as its `day_number()`.
pub spec fn Span.has(self, day: Int) -> Bool { @from.day_number() <= day <= @through.day_number() }
pub spec fn covers(spans: [Span], day: Int) -> Bool { spans.any(span => span.has(day)) }
pub spec fn Span.length(self) -> Int { @through.day_number() - @from.day_number() + 1 }

pub spec fn same_days(a: [Span], b: [Span]) -> Bool {
  every day: Int { covers(a, day) == covers(b, day) }
}

// Crews that are hired for a while, or lent out if the count is negative. An end that's left out
// is open.
pub data Extra { count: CrewsAdded, from: Date? = none, through: Date? = none }
  where is_in_order(from, through), "can't end before it begins"

fn is_in_order(from: Date?, through: Date?) -> Bool {
  if from is some(first) and through is some(last) { first <= last } else { true }
}

// One kind of crew, such as surveyors, and its calendar.
pub data Crew {
  name: Name,
  count: CrewCount,
  weekdays: List<Weekday> where it.size <= 7 = [:mon, :tue, :wed, :thu, :fri],
  closed: List<Span> where it.size <= max_periods = [],
  extra: List<Extra> where it.size <= max_periods = [],
}

pub data Program { name: Name, priority: Priority = 1 }

// A task that takes no days is a milestone.
pub data Task {
  name: Name,
  program: Name,
  days: WorkingDays,
  crews: Map<Name, CrewsNeeded> where it.size <= 8 = Map(),
  after: List<Name> where it.size <= max_after = [],
  permit: Date? = none,  // the first day on which it's allowed to start
  started: Date? = none,
  work: List<Span>? = none,  // a started task's working days, which by default follow the calendar
}

pub spec fn needed(task: Task, crew: Name) -> Int { task.crews.get(crew) else 0 }

pub data Plan {
  today: Date,
  crews: List<Crew> where it.size <= 100,
  programs: List<Program> where it.size <= 200,
  tasks: List<Task> where it.size <= 5_000,
}

pub Plan is Json

pub fn Plan.lists_started_work(self) -> Bool {
  @tasks.all(task => task.started is none or task.work is not none)
}

// Each task's position in the list, by its name.
pub fn Plan.task_ids(self) -> Map<Name, Size> {
  claim every name, id in result { @tasks.get(id)?.name == name }

  var ids = Map<Name, Size>()
  for id, task in @tasks { ids[task.name] = id }
  ids
}
