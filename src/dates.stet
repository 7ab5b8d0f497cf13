// Turns a problem's days into dates, and works with spans of them. `first` is the date of day 0.
import time { Date }
import ./meaning { day_of, lists }
import ./plan { Span, covers, same_days }
import ./problem { Day }

pub fn date_of(first: Date, day: Day) -> Date {
  claim day_of(first, result) == day

  first.plus_days(day) else panic("resolve has checked that the horizon is a date")
}

// Joins days, which have to be in order, into runs of consecutive dates.
pub fn spans_of(first: Date, days: [Day]) -> List<Span> {
  claim lists(result, days, first)
  claim result.sum(span => span.length()) == days.size

  var spans = List<Span>(), run_start = 0
  for at, day in days {
    invariant 0 <= run_start <= at and (at < days.size or run_start == at)
    invariant every i in run_start..min(at + 1, days.size) {
      days[i] == days[run_start] + (i - run_start)
    }

    invariant lists(spans, days[..run_start], first)
    invariant spans.sum(span => span.length()) == run_start

    if days.get(at + 1) == day + 1 { continue }
    prove every each in days[run_start]..=day { days[run_start + each - days[run_start]] == each }
    spans.push(Span { from: date_of(first, days[run_start]), through: date_of(first, day) })
    run_start = at + 1
  }

  spans
}

pub fn count_days(spans: [Span]) -> Int {
  spans.sum(span => time.days_between(span.from, span.through) + 1)
}

// The part of some spans that comes before a date.
pub fn spans_before(spans: [Span], date: Date) -> List<Span> {
  claim every day: Int {
    covers(result, day) == (covers(spans, day) and day < date.day_number())
  }

  var earlier = List<Span>()
  for at, span in spans {
    invariant every day: Int {
      covers(earlier, day) == (covers(spans[..at], day) and day < date.day_number())
    }

    if span.from >= date { continue }
    eve = date.plus_days(-1) else panic("the span begins earlier still")
    earlier.push(Span { from: span.from, through: min(span.through, eve) })
  }

  earlier
}

// Makes one span of any that follow each other with no day between, as `spans_of` would.
pub fn joined(spans: [Span]) -> List<Span> {
  claim same_days(spans, result)

  var runs = List<Span>()
  for at, span in spans {
    invariant same_days(spans[..at], runs)

    if edit runs.last() is some(run) and time.days_between(run.through, span.from) == 1 {
      run.through = span.through
    } else {
      runs.push(span)
    }
  }

  runs
}
