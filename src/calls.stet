// Carries out each kind of call.
import format { Flat }
import json { Json }
import ./links { Explanation }
import ./protocol { CallId }
import ./refusal { Refusal }
import ./report { Summary, TaskDates }
import ./scenario
import ./state { Revision }

data Receipt is Json { revision: Revision, summary: Flat<Summary> }
data FullSchedule is Json { revision: Revision, summary: Flat<Summary>, tasks: List<TaskDates> }
data Trace is Json { revision: Revision, explanation: Flat<Explanation> }

pub fn answer(id: CallId, line: [u8]) -> Text fails Refusal {
  match protocol.read_call(line) {
    :upload(upload) => {
      drafted = scenario.draft(Frozen.of(upload.plan))
      revision = state.save(upload.name, drafted)
      protocol.done(id, Receipt { revision, summary: Flat(report.summary(drafted)) })
    }
    :schedule(show) => {
      (revision, found) = state.load(show.name)
      summary = Flat(report.summary(found))
      protocol.done(id, FullSchedule { revision, summary, tasks: report.task_dates(found) })
    }
    :explain(explain) => {
      (revision, found) = state.load(explain.name)
      protocol.done(id, Trace {
        revision,
        explanation: Flat(links.explanation(found, explain.task)),
      })
    }
  }
}
