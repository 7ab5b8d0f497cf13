import ./plan { Span }
import ./samples { march }

// 2027-03-01 is a Monday.
fn first_ten_days(crew: Crew) -> List<Int> { crews_by_day(crew, march(1).day_number(), 10) }

test "crews work from Monday to Friday unless they say otherwise" {
  expect first_ten_days(Crew { name: "a", count: 2 }) == [2, 2, 2, 2, 2, 0, 0, 2, 2, 2]
  expect first_ten_days(Crew { name: "a", count: 1, weekdays: [:sun, :tue] })
    == [0, 1, 0, 0, 0, 0, 1, 0, 1, 0]
}

test "extras add up, but don't open a closure or a weekend, or leave fewer than none" {
  crew = Crew {
    name: "a",
    count: 1,
    closed: [Span { from: march(4), through: march(4) }],
    extra: [
      Extra { count: -5, from: march(10) },
      Extra { count: 1, from: march(2), through: march(8) },
      Extra { count: 2, through: march(2) },
    ],
  }

  expect first_ten_days(crew) == [3, 4, 2, 0, 2, 0, 0, 2, 1, 0]
}

test "periods far outside the table change nothing" {
  (long_ago, far_off) =
    (Date { year: 0, month: 1, day: 1 }, Date { year: 9999, month: 12, day: 31 })
  crew = Crew {
    name: "a",
    count: 1,
    closed: [Span { from: long_ago, through: long_ago }, Span { from: far_off, through: far_off }],
    extra: [Extra { count: 1, through: long_ago }, Extra { count: 1, from: far_off }],
  }

  expect first_ten_days(crew) == [1, 1, 1, 1, 1, 0, 0, 1, 1, 1]
}
