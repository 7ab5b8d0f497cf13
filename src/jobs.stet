// Runs a connection's searches side by side. Their work is done on helper threads, so that quick
// calls are answered meanwhile.
import cores
import format { Flat }
import json { Json }
import runtime { Reservation }
import tasks { Notify }
import server/config
import server/saved_state
import ./changes { drops, lacks_just_dropped }
import ./closures { only_makes_up }
import ./footprint { Footprint }
import ./memory
import ./plan { Name, Plan }
import ./planner { Draft, Planner }
import ./protocol { BeginTrial }
import ./refusal { Refusal }
import ./report { Summary }
import ./scenario { Resolved, Scenario, only_lists_work }
import ./session { Job, Loaded, Session, Trial }
import ./started { is_same_work, keeps_past }
import ./state { Revision, database }
import ./update { is_reported }

// Returns once it's canceled, which also ends the searches.
pub fn run_all(changed: Notify) {
  tasks.workers(
    max_tasks: session.max_searches,
    () => changed.wait_for_item(() => Session.next_job()),
    job => {
      last_event = memory.isolated(() => run(job, changed)) catch refusal {
        Session.forget_trial(job.id)
        protocol.refused(job.id, refusal)
      }

      Session.finish(job.id, last_event)
    },
  )
}

// Which limit ended a search.
type Ending = rounds | seconds | stop

data Progress is Json { step: Size, round: Size, summary: Flat<Summary> }

data Outcome is Json {
  revision: Revision,
  ended_by: Ending,
  progress: Flat<Progress>,
  held: List<Name>? = none,
}

// Returns the job's last event.
fn run(job: Job, changed: Notify) -> protocol.Line {
  keep_free = database.state().room_to_keep()
  _room = match job.purpose {
    :upload(plan, _) => set_aside(plan, :uploads, keep_free)
    :trial(loaded, _) => set_aside(loaded.scenario.plan, :trials, keep_free)
  }

  outcome = match job.purpose {
    :upload(plan, replaces) => upload(job, plan, replaces, changed)
    :trial(loaded, call) => trial(job, loaded, call, keep_free, changed)
  }

  protocol.done(job.id, outcome)
}

// Lets a search in if that leaves room for everyone's other calls. A schedule's worth is set aside
// while it runs, which covers its first one and then the board that it works on.
fn set_aside(plan: Plan, share: memory.Use, keep_free: Size) -> Reservation fails Refusal {
  bytes = Footprint.of(plan).scenario()
  if not share.has_room(bytes + keep_free) { memory.refuse_short() }
  runtime.reserve(bytes) else memory.refuse_short()
}

fn upload(job: Job, plan: Frozen<Plan>, replaces: Revision?, changed: Notify) -> Outcome {
  // An upload is only confirmed once it has been saved, against the revision that the client gave.
  claim if succeeds {
    any state.save(name, seen, _, _) returned revision {
      name == job.name and seen == replaces and revision == result.revision
    }
  }

  // What's saved is a schedule of the plan that was uploaded. Only a replacement makes up days.
  claim before state.save(_, _, saved, _) {
    only_makes_up(plan, saved.plan) and (replaces is not none or only_lists_work(plan, saved.plan))
  }

  // It has been checked against the started work of the revision that it replaces.
  claim before state.save(_, _, saved, _) {
    last state.State.check_upload(_, name, seen, checked) returned _
      and name == job.name
      and seen == replaces
      and identical(saved.plan, checked.plan)
  }

  // An old file may have other faults that only come from its date, so that's checked first.
  database.state().check_date(job.name, replaces, plan.today)
  replaced = if replaces is none { none } else { state.get(job.name) }
  deadline = deadline_of(job)
  draft = compute(() => {
    baseline = replaced.map(saved => scenario.restore(saved.plan, saved.starts))
    Draft(plan, job.effort.seed, baseline)
  })

  first = first_schedule(job, draft, deadline)

  // The save only goes ahead over the revision that's checked here.
  database.state().check_upload(job.name, replaces, first.best)
  database.state().check_memory(job.name, first.best.plan, memory.Use.uploaded_plans.bytes())
  (last, ended_by) = search(job, first, deadline, changed, planner => {
    Session.post(protocol.improved(job.id, progress(planner)))
  })

  revision = state.save(job.name, replaces, last.best, :uploaded_plans)
  Outcome { revision, ended_by, progress: Flat(progress(last)) }
}

fn trial(job: Job, loaded: Loaded, call: BeginTrial, keep_free: Size, changed: Notify) -> Outcome {
  // **Trials.** A trial never touches the saved plans.
  claim never uses saved_state.Store

  // Each of its schedules keeps the started work, and remembers which revision it began from.
  claim before Session.keep_trial(_, kept) {
    kept.revision == loaded.revision
      and keeps_started_work(loaded.scenario.plan, kept.scenario.plan, call)
  }

  // **Drops.** It has every saved task but those that it drops, which aren't in `held` either.
  claim before Session.keep_trial(_, kept) {
    lacks_just_dropped(kept.scenario.plan.tasks, loaded.scenario.plan.tasks, call.changes)
  }

  claim if succeeds and result.held is some(names) {
    names.all(name => not drops(call.changes, name))
  }

  Loaded { revision, scenario: baseline } = loaded
  deadline = deadline_of(job)
  (draft, held) = begin_trial(job, baseline, call, deadline)
  first = first_schedule(job, draft, deadline)

  // Its reports and changes may have made it far larger than the plan that it was let in for.
  if not config.has_memory_for_growth(keep_free) { memory.refuse_short() }
  (last, ended_by) = search(job, first, deadline, changed, planner => {
    step = planner.step
    Session.keep_trial(job.id, Trial { name: job.name, revision, step, scenario: planner.best })
    Session.post(protocol.improved(job.id, progress(planner, baseline)))
  })

  Outcome { revision, ended_by, progress: Flat(progress(last, baseline)), held }
}

// Started work has the same past. The rest of it differs only by closures, unless it's reported on.
spec fn keeps_started_work(saved: Plan, tried: Plan, call: BeginTrial) -> Bool {
  opaque
  keeps_past(saved, tried) and every task in saved.tasks {
    task.started is none
      or is_reported(task, call.progress else [])
      or tried.tasks.any(kept => is_same_work(task, kept, tried))
  }
}

// Advances as the call asks, and then applies its changes. Also returns the held tasks that remain.
fn begin_trial(
  job: Job,
  saved: Scenario,
  call: BeginTrial,
  deadline: MonotonicTime,
) -> (Draft, List<Name>?) fails Refusal {
  claim if succeeds { keeps_started_work(saved.plan, result.0.resolved.plan, call) }
  claim if succeeds {
    lacks_just_dropped(result.0.resolved.plan.tasks, saved.plan.tasks, call.changes)
  }

  claim if succeeds and result.1 is some(names) { names.all(name => not drops(call.changes, name)) }

  (later, held) = updated_plan(job, saved, call, deadline)
  draft = compute(() => with_changes(saved, later, call))
  (draft, held.map(names => still_in(draft.resolved.plan, names)))
}

// It has the same tasks, and its started work differs only by the call's reports.
spec fn is_update_of(saved: Plan, later: Plan, call: BeginTrial) -> Bool {
  opaque
  later.today >= saved.today
    and every id, task in saved.tasks { later.tasks.get(id)?.name == task.name }
    and update.keeps_unreported(saved, later, call.progress else [])
}

fn with_changes(saved: Scenario, later: Resolved, call: BeginTrial) -> Draft fails Refusal {
  claim if succeeds and is_update_of(saved.plan, later.plan, call) {
    keeps_started_work(saved.plan, result.resolved.plan, call)
      and lacks_just_dropped(result.resolved.plan.tasks, saved.plan.tasks, call.changes)
  }

  Draft.for_trial(saved, later.plan, call.changes, call.effort.seed)
}

fn still_in(plan: Plan, names: [Name]) -> List<Name> {
  claim every name in result { plan.tasks.any(task => task.name == name) }

  kept = plan.task_ids()
  names.filter(name => kept.has(name))
}

// The plan that a trial's changes apply to, and the tasks that its progress holds.
fn updated_plan(
  job: Job,
  saved: Scenario,
  call: BeginTrial,
  deadline: MonotonicTime,
) -> (Resolved, List<Name>?) fails Refusal {
  claim if succeeds { is_update_of(saved.plan, result.0.plan, call) }

  reports = call.progress else {
    today = call.today else return (saved.resolved(), none)
    return (compute(() => update.advance(saved, today, none)).scenario.resolved(), none)
  }

  (updated, held) =
    compute(() => update.with_reports(saved, call.today else saved.plan.today, reports))

  // Changes can't rescue an update that has no room by itself.
  if not call.changes.is_empty() {
    alone = compute(() => Draft.saved_order_first(updated, saved, job.effort.seed))
    _ = first_schedule(job, alone, deadline)
  }

  (updated, held)
}

fn deadline_of(job: Job) -> MonotonicTime {
  Clock.monotonic() + Duration.from_seconds(job.effort.seconds)
}

// Returns none if the search may go on.
fn ending(job: Job, rounds: Size, deadline: MonotonicTime) -> Ending? {
  if rounds >= job.effort.rounds { return :rounds }
  if Session.should_stop(job.id) { return :stop }
  if Clock.monotonic() >= deadline { :seconds } else { none }
}

// Looks for an order of work that fits, for as long as the job's effort lasts.
fn first_schedule(job: Job, take draft: Draft, deadline: MonotonicTime) -> Planner fails Refusal {
  claim if succeeds { identical(result.best.plan, (old draft).resolved.plan) }

  while draft.rounds_in_vain() is some(rounds) and ending(job, rounds, deadline) is none {
    invariant identical(draft.resolved.plan, (old draft).resolved.plan)

    draft = compute(() => draft.continued(job.effort.rounds))
  }

  compute(() => Planner(draft))
}

// Calls `announce` for the first schedule, and for each improvement on it.
fn search(
  job: Job,
  take first: Planner,
  deadline: MonotonicTime,
  changed: Notify,
  announce: fn(Planner),
) -> (Planner, Ending) {
  // **Improvements.** Each costs less than the one before, and the last is the one that's kept.
  claim before tell(next, _) {
    not tell called or (last tell(previous, _) returned _ and next.cost < previous.cost)
  }

  claim if succeeds {
    last tell(told, _) returned _ and identical(told.best, result.0.best)
  }

  // Every schedule is for the same plan.
  claim before tell(next, _) { identical(next.best.plan, first.best.plan) }
  claim if succeeds { identical(result.0.best.plan, first.best.plan) }

  var planner = first, announced: Size? = none
  loop {
    invariant match announced {
      none => not tell called
      some(step) => last tell(told, _) returned _
        and if planner.step == step {
          identical(planner.best, told.best)
        } else {
          planner.cost < told.cost
        }
    }

    if announced != planner.step {
      // A client that reads slowly slows its own searches, and doesn't fill the server's memory.
      if not changed.wait_until(() => not Session.has_output()) { fail closing() }
      tell(planner, announce)
      announced = planner.step
    }

    if ending(job, planner.rounds(), deadline) is some(limit) { return (planner, limit) }
    planner = continued(planner, job.effort.rounds)
  }
}

fn continued(planner: Planner, last_round: Size) -> Planner {
  claim if succeeds { result.follows(planner) }

  compute(() => planner.continued(last_round))
}

// A claim can't name the calls of a parameter, so they go through here.
fn tell(planner: Planner, announce: fn(Planner)) { announce(planner) }

fn progress(planner: Planner, baseline: Scenario? = none) -> Progress {
  claim result.step == planner.step and result.summary.value.cost == planner.cost

  summary = match baseline {
    some(saved) => report.comparison(planner.best, saved, planner.direct)
    none => report.summary(planner.best)
  }

  Progress { step: planner.step, round: planner.rounds(), summary: Flat(summary) }
}

// Does long work on a helper thread.
pub fn compute<T: Copy + Owned>(work: pure fn() -> T fails Refusal) -> T fails Refusal {
  cores.compute(work) else fail closing()
}

fn closing() -> Refusal {
  Refusal { code: :closing, message: "the connection is closing" }
}
