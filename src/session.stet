// What one connection's tasks share: its searches, its trials and its unsent events.
//
// A panic in one of these methods would end the whole server, so their guards have to be proved.
must only panic explicitly

import tasks { Notify }
import ./plan { Name, Plan }
import ./protocol { BeginTrial, CallId, Effort, Line }
import ./scenario { Scenario }
import ./state { Revision }

pub const max_searches = 16
const max_trials = 32

// A call that goes on while the connection reads others.
pub data Job { id: CallId, name: Name, effort: Effort, purpose: Purpose }

pub type Purpose =
  | upload(plan: Frozen<Plan>, replaces: Revision?)
  | trial(baseline: Loaded, call: BeginTrial)

// A saved plan, with its schedule rebuilt.
pub data Loaded { revision: Revision, scenario: Scenario }

// The best that a trial has found, and the revision of the saved plan that it began from.
pub data Trial { name: Name, revision: Revision, step: Size, scenario: Scenario }

pub shared port Session = Calls {
  begin,
  next_job,
  is_running,
  stop,
  should_stop,
  finish,
  keep_trial,
  forget_trial,
  trial,
  keep_loaded,
  loaded,
  post,
  has_output,
  owes_events,
  take_output,
}

type Status = running | stopping

pub type Calls {
  changed: Notify,  // woken whenever there's a new job, or the outbox fills or empties
  waiting: Deque<Job> = Deque(),
  searches: Map<CallId, Status> = Map(),
  trials: Map<CallId, Trial> = Map(),  // oldest first
  last_loaded: Loaded? = none,
  outbox: Deque<Line> = Deque(),
}

pub fn Calls.new(changed: Notify) -> Calls { Calls { changed } }

// Returns false if the connection has too many searches going.
pub fn Calls.begin(edit self, take job: Job) -> Bool {
  if @searches.size >= max_searches { return false }
  @searches[job.id] = :running
  @waiting.push_back(job)
  @changed.wake_all()
  true
}

pub fn Calls.next_job(edit self) -> Job? { @waiting.pop_front() }

pub fn Calls.is_running(self, id: CallId) -> Bool { @searches.has(id) }

// Returns whether the search was still going.
pub fn Calls.stop(edit self, id: CallId) -> Bool {
  edit status = @searches.get(id) else return false
  status = :stopping
  true
}

pub fn Calls.should_stop(self, id: CallId) -> Bool { @searches.get(id) == :stopping }

// Ends a search and posts its last event in one step, so a client that has seen the event can use
// the id again at once.
pub fn Calls.finish(edit self, id: CallId, take event: Line) {
  @searches.swap_remove(id)
  @post(event)
}

// Makes room by forgetting the oldest trial that has ended.
pub fn Calls.keep_trial(edit self, id: CallId, take trial: Trial) {
  @trials[id] = trial
  if @trials.size > max_trials
      and @trials.keys().first_where(each => not @searches.has(each)) is some(oldest) {
    @forget_trial(oldest)
  }
}

pub fn Calls.forget_trial(edit self, id: CallId) { @trials.retain((each, _) => each != id) }

pub fn Calls.trial(self, id: CallId) -> Trial? { @trials.get(id) }

pub fn Calls.keep_loaded(edit self, take loaded: Loaded?) { @last_loaded = loaded }

// No two saves share a revision, even of different plans, so what this returns is never stale.
pub fn Calls.loaded(self, revision: Revision) -> Loaded? {
  if @last_loaded?.revision == revision { @last_loaded } else { none }
}

pub fn Calls.post(edit self, take event: Line) {
  @outbox.push_back(event)
  @changed.wake_all()
}

pub fn Calls.has_output(self) -> Bool { not @outbox.is_empty() }

// Whether the client has yet to be sent some call's last event.
pub fn Calls.owes_events(self) -> Bool { @has_output() or not @searches.is_empty() }

pub fn Calls.take_output(edit self) -> Line? {
  event = try @outbox.pop_front()
  @changed.wake_all()
  event
}
