// The whole policy on the server's memory, whose aim is that it can always work on the plans that
// it has saved. The store refuses writes at 75% of the limit, and calls are soon stopped after
// that.
import error
import runtime { Reservation }
import serving
import tasks
import server/config
import ./footprint { Footprint, Totals }
import ./plan { Plan }
import ./refusal { Refusal, refuse }

// How much of the limit the saved plans may fill after each kind of save. This counts their
// estimates, with room for one call and one trial, and never looks at what's in use.
pub table PlansShare | percent: Int {
  upload             | 55
  advance_or_adopt   | 60
}

// How much of the limit may be in use once each of these has been let in. This counts all that's
// really in use or set aside, with `room_to_keep`, so each leaves room for those below it.
table InUseShare  | percent: Int {
  cached_schedule | 40
  running_trial   | 60
  running_upload  | 70
}

// This share is fixed by the library. It counts the memory that outlasts a call.
fn is_under_70_percent(with_bytes: Size = 0) -> Bool { config.has_memory_for_growth(with_bytes) }

// A call holds the saved schedule, and may build another.
fn room_for_a_call(scenario_bytes: Size) -> Size { 2 * scenario_bytes }

// A running trial holds its best schedule, and has as much again set aside by `admit`.
fn room_for_a_trial(scenario_bytes: Size) -> Size { 2 * scenario_bytes }

// The memory that has to stay free for the saved plans: for their work to start, and for a call.
fn room_to_keep(saved: Totals) -> Size { saved.growth + room_for_a_call(saved.largest_scenario) }

// **Starting.** Call this once the saved plans have been read. Without the memory, the server would
// listen but answer nothing.
pub fn check_at_start() fails error.Error {
  if is_under_70_percent() { return }
  taken = (runtime.read(:memory_long_lived) else panic("it has a limit")) >> 20
  fail config.exit_error(
    102,
    "too little memory for {taken} MiB of saved plans. Try STET_MEMORY={4 * taken}M",
  )
}

// A share in bytes. It's worked out ahead, since a change to the store can't read the limit.
pub type PlansBudget { bytes: Int }

pub fn PlansBudget.new(share: PlansShare) -> PlansBudget {
  PlansBudget { bytes: (runtime.read(:memory_limit) else Int.max_value()) / 100 * share.percent }
}

// **Saving.** Refuses a plan that would take the saved ones over the budget. One that needs no more
// than the plan it replaces always fits.
pub fn PlansBudget.check(self, saved: Totals, new: Footprint, replaced: Footprint?) fails Refusal {
  added = new.plan - (replaced?.plan else 0)
  largest = max(saved.largest_scenario, new.scenario())
  if added <= 0 and largest == saved.largest_scenario { return }
  needed = saved.plans + added + room_for_a_call(largest) + room_for_a_trial(largest)
  if needed > @bytes { refuse_short() }
}

// A search's memory, which is set aside until this is dropped.
pub unique type Admission { _set_aside: Reservation, keep_free: Size }

pub fn admit_upload(plan: Plan, saved: Totals) -> Admission fails Refusal {
  admit(:running_upload, plan, saved)
}

pub fn admit_trial(plan: Plan, saved: Totals) -> Admission fails Refusal {
  admit(:running_trial, plan, saved)
}

// **Searching.** Lets a search in if that leaves room for everyone's other calls. A schedule's
// worth is set aside while it runs, which covers its first one and then the board that it works on.
fn admit(share: InUseShare, plan: Plan, saved: Totals) -> Admission fails Refusal {
  bytes = Footprint.of(plan).scenario()
  keep_free = room_to_keep(saved)
  if not share.has_room(bytes + keep_free) { refuse_short() }
  Admission { _set_aside: runtime.reserve(bytes) else refuse_short(), keep_free }
}

// A trial's reports and changes may make it far larger than the plan that it was let in for, so
// it's checked again once it has a schedule.
pub fn Admission.check_again(self) fails Refusal {
  if not is_under_70_percent(with_bytes: @keep_free) { refuse_short() }
}

// **Caching.** Whether a connection may keep the schedule that it has just rebuilt.
pub fn may_cache_schedule(saved: Totals) -> Bool {
  InUseShare.cached_schedule.has_room(room_to_keep(saved))
}

// Whether this much more would fit, on top of what's in use and what has been set aside.
fn InUseShare.has_room(self, bytes: Size) -> Bool {
  limit = runtime.read(:memory_limit) else return true

  // The runtime lets reservations go up to `shut`, so this one also asks for the difference.
  runtime.reserve(bytes + serving.Split.shut.of(limit) - limit / 100 * @percent) is not none
}

// **Running out.** Lets a call run out of memory, or panic, without ending its connection.
pub fn isolated<T: Copy + Owned>(call: concurrent fn() -> T fails Refusal) -> T fails Refusal {
  tasks.isolated(call) catch tasks.StopReport(report) {
    Log.line("a call was stopped: {report}")
    if report.reason is :memory and not report.had_side_effect { refuse_short() }
    refuse(:unsure, "the call broke off")
  }
}

fn refuse_short() -> never fails Refusal { refuse(:full, "the server is short of memory") }
