// Runs a connection's uploads and trials side by side.
import tasks { Notify }
import ./memory
import ./protocol
import ./runner { Runner }
import ./session { Job, Session }
import ./state { database }
import ./trial
import ./upload

// Returns once it's canceled, which also ends the searches.
pub fn run_all(changed: Notify) {
  tasks.workers(
    max_tasks: session.max_searches,
    () => changed.wait_for_item(() => Session.next_job()),
    job => {
      runner = Runner(job.id, job.effort, changed)
      last_event = memory.isolated(() => run(job, runner)) catch refusal {
        Session.forget_trial(job.id)
        protocol.refused(job.id, refusal)
      }

      Session.finish(job.id, last_event)
    },
  )
}

// Returns the job's last event.
fn run(job: Job, runner: Runner) -> protocol.Line {
  saved = database.state().footprints()
  match job.purpose {
    :upload(plan, replaces) => {
      _admission = memory.admit_upload(plan, saved)
      protocol.done(job.id, upload.run(runner, job.name, plan, replaces))
    }
    :trial(loaded, call) => {
      admission = memory.admit_trial(loaded.scenario.plan, saved)
      protocol.done(job.id, trial.run(runner, loaded, call, admission))
    }
  }
}
