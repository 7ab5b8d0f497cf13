// Shares out the server's memory, so that it can always work on the plans that it has saved.
import error
import runtime
import serving
import tasks
import server/config
import ./refusal { Refusal, refuse }

// How much of the limit each use may fill, counting the room for a call on the largest plan. The
// store refuses writes at 75%, and calls are soon stopped after that.
pub table Use      | percent: Int {
  // These count just the saved plans, by their footprints, and leave room for one trial.
  uploaded_plans   | 55
  updated_plans    | 60

  // These count all that's in use, so each leaves room for those below it.
  cached_schedules | 40
  trials           | 60
  uploads          | 70
}

pub fn Use.bytes(self) -> Int {
  (runtime.read(:memory_limit) else Int.max_value()) / 100 * @percent
}

// A call or a trial holds the saved schedule, and may build another.
pub fn room_for_a_call(largest_scenario: Size) -> Size { 2 * largest_scenario }

// Whether this much more would fit, on top of what's in use and what has been set aside.
pub fn Use.has_room(self, bytes: Size) -> Bool {
  limit = runtime.read(:memory_limit) else return true

  // The runtime lets reservations go up to `shut`, so this one also asks for the difference.
  runtime.reserve(bytes + serving.Split.shut.of(limit) - @bytes()) is not none
}

// Lets a call run out of memory, or panic, without ending its connection.
pub fn isolated<T: Copy + Owned>(call: concurrent fn() -> T fails Refusal) -> T fails Refusal {
  tasks.isolated(call) catch tasks.StopReport(report) {
    Log.line("a call was stopped: {report}")
    if report.reason is :memory and not report.had_side_effect { refuse_short() }
    refuse(:unsure, "the call broke off")
  }
}

pub fn refuse_short() -> never fails Refusal { refuse(:full, "the server is short of memory") }

// Call this once the saved plans have been read. Without the memory, the server would listen but
// answer nothing.
pub fn check_at_start() fails error.Error {
  if config.has_memory_for_growth() { return }
  taken = (runtime.read(:memory_long_lived) else panic("it has a limit")) >> 20
  fail config.exit_error(
    102,
    "too little memory for {taken} MiB of saved plans. Try STET_MEMORY={4 * taken}M",
  )
}
