// Works out how many crews of one kind exist on each day.
import time { Date, DayNumber }
import ./plan { Crew, Extra, covers }

// Days are numbered from 1970-01-01 here, which was a Thursday.
pub spec fn on_duty(crew: Crew, day: Int) -> Int {
  is_open = crew.weekdays.any(weekday => Int(weekday) == (day + 3).floor_mod(7))
    and not covers(crew.closed, day)
  if is_open {
    max(crew.count + crew.extra.sum(extra => added(extra, day)), 0)
  } else {
    0
  }
}

spec fn added(extra: Extra, day: Int) -> Int {
  if extra.from is some(from) and day < from.day_number() { return 0 }
  if extra.through is some(through) and day > through.day_number() { return 0 }
  extra.count
}

// Returns the number of crews on each of `size` days, from `first` on.
pub fn crews_by_day(crew: Crew, first: DayNumber, size: Size) -> List<Int> {
  // **Calendars.** There are no crews on a day off or during a closure. On any other day there's
  // the usual count, with every extra that covers that day, or none if more were lent than exist.
  claim result.size == size
  claim every day in 0..size { result[day] == on_duty(crew, first + day) }

  var counts = List<Int>.filled(size, crew.count)
  for at, extra in crew.extra {
    invariant every day in 0..size {
      counts[day] == crew.count + crew.extra[..at].sum(each => added(each, first + day))
    }

    (low, high) = positions(extra.from, extra.through, first, size)
    for day in low..high { counts[day] += extra.count }
  }

  for at, span in crew.closed {
    invariant every day in 0..size {
      counts[day]
        == if covers(crew.closed[..at], first + day) {
          0
        } else {
          crew.count + crew.extra.sum(each => added(each, first + day))
        }
    }

    (low, high) = positions(span.from, span.through, first, size)
    for day in low..high { counts[day] = 0 }
  }

  List.filled_by(size, day => {
    is_workday = crew.weekdays.any(weekday => Int(weekday) == (first + day + 3).floor_mod(7))
    if is_workday { max(counts[day], 0) } else { 0 }
  })
}

// The part of a table of `size` days that lies between two dates. It's empty if they miss it.
fn positions(from: Date?, through: Date?, first: DayNumber, size: Size) -> (Int, Int) {
  low = if from is some(date) { max(date.day_number() - first, 0) } else { 0 }
  high = if through is some(date) { min(date.day_number() + 1 - first, size) } else { size }
  (low, high)
}
