// Runs a connection's searches side by side. Their work is done on helper threads, so that quick
// calls are answered meanwhile.
import cores
import format { Flat }
import json { Json }
import tasks { Notify }
import ./planner { Planner }
import ./protocol { CallId, Effort }
import ./refusal { Refusal }
import ./report { Summary }
import ./session { Job, Session }
import ./state { Revision }

// Returns once it's canceled, which also ends the searches.
pub fn run_all(changed: Notify) {
  tasks.workers(
    max_tasks: session.max_searches,
    () => changed.wait_for_item(() => Session.next_job()),
    job => {
      last_event = tasks.isolated(() => run(job, changed)) catch e {
        match e {
          Disconnected(_) => return
          Refusal(refusal) => protocol.refused(job.id, refusal)
          tasks.StopReport(report) => {
            Log.line("a search was stopped: {report}")
            protocol.refused(job.id, Refusal { code: :unsure, message: "the search broke off" })
          }
        }
      }

      Session.finish(job.id, last_event)
    },
  )
}

data Disconnected {}

// Which limit ended a search.
type Ending = rounds | seconds | stop

data Progress is Json { step: Size, round: Size, summary: Flat<Summary> }
data Outcome is Json { revision: Revision, ended_by: Ending, progress: Flat<Progress> }

// Returns the job's last event.
fn run(job: Job, changed: Notify) -> Text {
  upload = job.upload
  first = compute(() => Planner(upload.plan, upload.effort.seed))
  (planner, ended_by) = stream_improvements(job.id, first, upload.effort, changed)
  revision = state.save(upload.name, planner.best)
  protocol.done(job.id, Outcome { revision, ended_by, progress: Flat(progress(planner)) })
}

fn stream_improvements(
  id: CallId,
  take first: Planner,
  effort: Effort,
  changed: Notify,
) -> (Planner, Ending) {
  deadline = Clock.monotonic() + Duration.from_seconds(effort.seconds)
  var planner = first
  announce(id, planner, changed)
  loop {
    if planner.rounds() >= effort.rounds { return (planner, :rounds) }
    if Session.should_stop(id) { return (planner, :stop) }
    if Clock.monotonic() >= deadline { return (planner, :seconds) }

    next = compute(() => planner.continued(effort.rounds))
    if next.step > planner.step { announce(id, next, changed) }
    planner = next
  }
}

// Waits for earlier events to go out, so a client that reads slowly slows its own searches and
// doesn't fill the server's memory.
fn announce(id: CallId, planner: Planner, changed: Notify) {
  if not changed.wait_until(() => not Session.has_output()) { fail Disconnected {} }
  Session.post(protocol.improved(id, progress(planner)))
}

fn progress(planner: Planner) -> Progress {
  Progress {
    step: planner.step,
    round: planner.rounds(),
    summary: Flat(report.summary(planner.best)),
  }
}

fn compute(work: pure fn() -> Planner fails Refusal) -> Planner {
  cores.compute(work) else fail Disconnected {}
}
