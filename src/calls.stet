// Carries out each kind of call.
import format { Flat }
import json { Json }
import server/config
import ./links { Explanation }
import ./protocol { CallId }
import ./refusal { Refusal, refuse }
import ./report { Summary, TaskDates }
import ./session { Job, Session }
import ./state { Revision }

data Stopped is Json { was_running: Bool }
data FullSchedule is Json { revision: Revision, summary: Flat<Summary>, tasks: List<TaskDates> }
data Trace is Json { revision: Revision, explanation: Flat<Explanation> }

// Returns the call's only event, or none if it has begun a search, which posts its own.
pub fn answer(id: CallId, line: [u8]) -> Text? fails Refusal {
  match protocol.read_call(line) {
    :upload(upload) => {
      begin(Job { id, upload: Frozen.of(upload) })
      none
    }
    :stop(stop) => protocol.done(id, Stopped { was_running: Session.stop(stop.search) })
    :schedule(show) => {
      (revision, found) = state.load(show.name)
      summary = Flat(report.summary(found))
      protocol.done(id, FullSchedule { revision, summary, tasks: report.task_dates(found) })
    }
    :explain(explain) => {
      (revision, found) = state.load(explain.name)
      protocol.done(id, Trace {
        revision,
        explanation: Flat(links.explanation(found, explain.task)),
      })
    }
  }
}

fn begin(take job: Job) {
  if not config.has_memory_for_growth() { refuse(:full, "the server is short of memory") }
  if not Session.begin(job) {
    refuse(:full, "a connection can run {session.max_searches} searches at a time")
  }
}
