// Runs a connection's uploads and trials side by side.
import runtime { Reservation }
import tasks { Notify }
import ./footprint { Footprint }
import ./memory
import ./plan { Plan }
import ./protocol
import ./refusal { Refusal }
import ./runner { Runner }
import ./session { Job, Session }
import ./state { database }
import ./trial
import ./upload

// Returns once it's canceled, which also ends the searches.
pub fn run_all(changed: Notify) {
  tasks.workers(
    max_tasks: session.max_searches,
    () => changed.wait_for_item(() => Session.next_job()),
    job => {
      last_event = memory.isolated(() => run(job, changed)) catch refusal {
        Session.forget_trial(job.id)
        protocol.refused(job.id, refusal)
      }

      Session.finish(job.id, last_event)
    },
  )
}

// Returns the job's last event.
fn run(job: Job, changed: Notify) -> protocol.Line {
  keep_free = database.state().room_to_keep()
  _room = match job.purpose {
    :upload(plan, _) => set_aside(plan, :uploads, keep_free)
    :trial(loaded, _) => set_aside(loaded.scenario.plan, :trials, keep_free)
  }

  runner = Runner(job.id, job.effort, changed)
  outcome = match job.purpose {
    :upload(plan, replaces) => upload.run(runner, job.name, plan, replaces)
    :trial(loaded, call) => trial.run(runner, loaded, call, keep_free)
  }

  protocol.done(job.id, outcome)
}

// Lets a search in if that leaves room for everyone's other calls. A schedule's worth is set aside
// while it runs, which covers its first one and then the board that it works on.
fn set_aside(plan: Plan, share: memory.Use, keep_free: Size) -> Reservation fails Refusal {
  bytes = Footprint.of(plan).scenario()
  if not share.has_room(bytes + keep_free) { memory.refuse_short() }
  runtime.reserve(bytes) else memory.refuse_short()
}
