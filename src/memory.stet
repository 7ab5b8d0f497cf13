// Shares out the server's memory, so that it can always work on the plans that it has saved.
import error
import runtime
import server/config
import ./refusal { Refusal, refuse }

// How much of the limit each use may fill, counting the room for a call on the largest plan. The
// store refuses writes at 75%, and calls are soon stopped after that.
pub table Use    | percent: Int {
  uploaded_plans | 50
  updated_plans  | 60
}

pub fn Use.bytes(self) -> Int {
  (runtime.read(:memory_limit) else Int.max_value()) / 100 * @percent
}

// A call holds the saved schedule, and may build another and keep a draft of it.
pub fn room_for_a_call(largest_scenario: Size) -> Int { 3 * largest_scenario }

pub fn refuse_short() -> never fails Refusal { refuse(:full, "the server is short of memory") }

// Call this once the saved plans have been read. Without the memory, the server would listen but
// answer nothing.
pub fn check_at_start() fails error.Error {
  if config.has_memory_for_growth() { return }
  taken = (runtime.read(:memory_long_lived) else panic("it has a limit")) >> 20
  fail config.exit_error(
    102,
    "too little memory for {taken} MiB of saved plans. Try STET_MEMORY={4 * taken}M",
  )
}
