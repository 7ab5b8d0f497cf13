// Carries out each kind of call.
import format { Flat }
import json { Json }
import ./links { Explanation }
import ./memory
import ./offload { compute }
import ./plan { Name, Plan }
import ./protocol { CallId }
import ./refusal { Refusal, refuse }
import ./scenario { Scenario }
import ./session { Job, Loaded, Session, Trial }
import ./started
import ./state { Revision, database }
import ./update
import ./views { Summary, TaskDates }

// Says which schedule a reply is about, since a trial may have improved since its last event.
data Version { revision: Revision, step: Size? = none }

data Stopped is Json { was_running: Bool }
data Receipt is Json { revision: Revision, summary: Flat<Summary>, held: List<Name>? = none }
data FullSchedule is Json { version: Flat<Version>, summary: Flat<Summary>, tasks: List<TaskDates> }
data Trace is Json { version: Flat<Version>, explanation: Flat<Explanation> }
data Plans is Json { plans: List<state.Listing> }
data Downloaded is Json { revision: Revision, plan: Frozen<Plan> }
data Deleted is Json { name: Name }

// Returns the call's only event, or none if it has begun a search, which posts its own.
pub fn answer(id: CallId, line: [u8]) -> protocol.Line? fails Refusal {
  // This comes before any refusal, or the client could take an older trial for this one.
  if protocol.asks_for_search(line) { Session.forget_trial(id) }

  match protocol.read_call(line) {
    :upload(call) => {
      begin(Job {
        id,
        name: call.name,
        effort: call.effort,
        purpose: :upload(call.plan, call.replaces),
      })

      none
    }
    :trial(call) => {
      purpose = session.Purpose.trial(load(call.name), call)
      begin(Job { id, name: call.name, effort: call.effort, purpose })
      none
    }
    :stop(call) => protocol.done(id, Stopped { was_running: Session.stop(call.search) })
    :adopt(call) => protocol.done(id, adopt(call.trial))
    :advance(call) => protocol.done(id, advance(call))
    :schedule(call) => protocol.done(id, full_schedule(call))
    :explain(call) => protocol.done(id, trace_of(call))
    :plans => protocol.done(id, Plans { plans: state.list() })
    :download(call) => {
      saved = state.find(call.name)
      protocol.done(id, Downloaded { revision: saved.revision, plan: saved.plan })
    }
    :delete(call) => {
      state.delete(call.name, call.revision)
      protocol.done(id, Deleted { name: call.name })
    }
  }
}

// A running trial could improve at any moment, and the client would adopt dates it hadn't seen.
fn adopt(id: CallId) -> Receipt {
  // What's saved is the trial's own schedule, and only over the revision that it began from.
  claim before state.save(name, replaces, saved, _) {
    last find_trial(id) returned tried
      and name == tried.name
      and replaces == tried.revision
      and identical(saved, tried.scenario)
  }

  if Session.is_running(id) {
    refuse(:conflict, "call {id} is still running, so stop it first")
  }

  trial = find_trial(id)
  save(trial.name, trial.revision, trial.scenario)
}

fn advance(call: protocol.Advance) -> Receipt {
  claim before state.save(name, replaces, _, _) { name == call.name and replaces == call.revision }

  // What's saved is the update that was asked for.
  claim before state.save(_, _, kept, _) {
    last load(_) returned loaded
      and loaded.revision == call.revision
      and kept.plan.today == call.today
      and started.is_allowed_in_update(loaded.scenario.plan, kept.plan, call.progress else [])
  }

  Loaded { revision, scenario: saved } = load(call.name)
  if revision != call.revision { refuse(:conflict, "{call.name} is at revision {revision}") }
  later = compute(() => update.advance(saved, call.today, call.progress))
  prove later.scenario.plan.today == call.today
  prove started.is_allowed_in_update(saved.plan, later.scenario.plan, call.progress else [])
  receipt = save(call.name, revision, later.scenario)
  if call.progress is none { return receipt }
  summary = Flat(views.comparison(later.scenario, saved, none))
  Receipt { ..receipt, summary, held: later.held }
}

fn save(name: Name, replaces: Revision, scenario: Scenario) -> Receipt {
  claim if succeeds {
    any state.save(_, _, _, _) returned revision { revision == result.revision }
  }

  Receipt {
    revision: state.save(name, replaces, scenario, :advance_or_adopt),
    summary: Flat(views.summary(scenario)),
  }
}

fn full_schedule(call: protocol.Show) -> FullSchedule {
  (version, found) = find(call.name, call.trial)
  summary = Flat(views.summary(found))
  FullSchedule { version: Flat(version), summary, tasks: views.task_dates(found) }
}

fn trace_of(call: protocol.Explain) -> Trace {
  (version, found) = find(call.name, call.trial)
  Trace { version: Flat(version), explanation: Flat(links.explanation(found, call.task)) }
}

fn find(plan_name: Name?, trial_id: CallId?) -> (Version, Scenario) {
  match (plan_name, trial_id) {
    (some(name), none) => {
      Loaded { revision, scenario: saved } = load(name)
      (Version { revision }, saved)
    }
    (none, some(id)) => {
      trial = find_trial(id)
      (Version { revision: trial.revision, step: trial.step }, trial.scenario)
    }
    else => refuse(:bad_call, "give either a plan's name or a trial")
  }
}

// Rebuilding the largest plan takes a tenth of a second, so the connection keeps its last one while
// memory is plentiful.
fn load(name: Name) -> Loaded {
  saved = state.find(name)
  if Session.loaded(saved.revision) is some(loaded) { return loaded }
  restored = compute(() => scenario.restore(saved.plan, saved.starts))
  loaded = Loaded { revision: saved.revision, scenario: restored }
  can_keep = memory.may_cache_schedule(database.state().footprints())
  Session.keep_loaded(if can_keep { loaded } else { none })
  loaded
}

fn find_trial(id: CallId) -> Trial {
  Session.trial(id) else refuse(:missing, "this connection has no schedule from a trial {id}")
}

fn begin(take job: Job) {
  if not Session.begin(job) {
    refuse(:full, "a connection can run {session.max_searches} searches at a time")
  }
}
