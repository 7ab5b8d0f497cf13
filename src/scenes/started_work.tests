// What uploads, loans and closures may do to work that has started.
import time { Date }
import server/scenarios
import ../main { with_server }
import ../plan { Extra, Span, Task }
import ../samples { march, plan_of, site_and_route, site_ready_route, span, survey, two_surveys }
import ./events { Event, send }
import ./requests {
  adopt, advance, download, explain, extra_crew, late_permit, more_crews, new_duration, no_search,
  on, schedule, surveyor_lent, trial, upload, urgent_clinic, usual,
}

with scenarios

// Saves revision 2 on a Wednesday, when `site` is under way.
fn save_midweek() {
  expect send("a", upload(site_ready_route())).is_done()
  expect send("a", advance(march(3))).is_done()
}

// Saves revision 2 on a Monday, when `site` is over.
fn save_second_week() {
  expect send("a", upload(site_and_route())).is_done()
  expect send("a", advance(march(8))).is_done()
}

fn try_loan(from: Date?, through: Date) -> Event {
  send("a", trial(7, [surveyor_lent(from, through)], usual))
}

test "a plan can be replaced, but not so that started work moves" {
  with_server(() => {
    var under_way = two_surveys()
    under_way.tasks[0].started = march(1)
    expect send("a", upload(under_way, replaces: 1)).code() == "missing"
    _ = send("a", upload())
    expect send("a", upload(under_way, replaces: 1)).revision() == 2
    expect send("a", upload(under_way, replaces: 1)).code() == "conflict"
    expect send("a", upload(two_surveys(), replaces: 2)).code() == "started"
    under_way.crews[0].count = 2
    expect send("a", upload(under_way, replaces: 2)).revision() == 3
  })
}

test "work that time has reached stays put, whatever is tried afterward" {
  with_server(() => {
    _ = send("a", upload())
    expect send("a", advance(march(3))).revision() == 2
    expect send("a", advance(march(3))).code() == "conflict"
    expect send("a", trial(7, [urgent_clinic])).shifts() == [0, 0, 0]
    expect send("a", trial(7, [extra_crew])).shifts() == [0, -3, -3]
    expect send("a", trial(7, [late_permit])).code() == "started"
  })
}

test "neither an upload nor a change can make started work longer" {
  with_server(() => {
    save_midweek()
    var plan = send("a", download()).plan()
    (plan.tasks[0].days, plan.tasks[0].work) = (6, [span(1, 5), span(8, 8)])
    expect send("a", upload(plan, replaces: 2)).code() == "started"
    expect send("a", trial(7, [new_duration("site", 6)])).code() == "started"
  })
}

test "a crew that's lent with no first day goes from today, whatever finished work used it" {
  with_server(() => {
    save_second_week()
    tried = try_loan(none, march(12))
    expect tried.is_done() and tried.goals() == [(march(6), 0, 0), (march(20), 7, 7)]
    expect send("a", adopt(7)).is_done()
    expect send("a", download()).plan().crews[0].extra
      == [Extra { count: -1, from: march(8), through: march(12) }]
  })
}

test "a loan with no first day can't have ended, and one with a first day covers just what it says" {
  with_server(() => {
    save_second_week()
    expect try_loan(none, march(5)).code() == "bad_call"
    expect try_loan(none, march(7)).code() == "bad_call"
    expect try_loan(none, march(8)).is_done()
    expect try_loan(march(1), march(12)).code() == "started"
    february_1 = Date { year: 2027, month: 2, day: 1 }
    expect try_loan(february_1, Date { ..february_1, day: 5 }).is_done()
  })
}

test "started work makes up a day that a trial closes, unless the closure reaches the past" {
  with_server(() => {
    save_midweek()
    expect try_loan(march(2), march(4)).code() == "started"
    expect try_loan(march(4), march(4)).goals()
      == [(march(9), 3, 3), (march(16), 3, 3), (march(9), 3, 3)]
    paused = send("a", schedule(:trial(7))).work()
    expect paused[0] == ("site", [span(1, 3), span(5, 5), span(8, 8)])
    expect paused[2] == ("route", [span(9, 12), span(15, 15)])
    expect send("a", adopt(7)).is_done()
    expect send("a", schedule()).work() == paused
  })
}

test "a replacement that closes a day of started work may list the old days, the new, or neither" {
  paused: List<Span> = [span(1, 3), span(5, 5), span(8, 8)]
  listed = each<List<Span>?>([span(1, 5)], [span(1, 2), span(3, 5)], paused, none)
  with_server(() => {
    save_midweek()
    var plan = send("a", download()).plan()
    (plan.crews[0].closed, plan.tasks[0].work) = ([span(4, 4)], listed)
    expect send("a", upload(plan, replaces: 2)).is_done()
    expect send("a", schedule()).work()
      == [("site", paused), ("ready", []), ("route", [span(9, 12), span(15, 15)])]
  })
}

test "days that were lost to a closure only come back with a report" {
  with_server(() => {
    plan = plan_of([Task { ..survey("a", "p", 5), started: march(1) }], today: 2)
    _ = send("a", upload(plan, effort: no_search))
    for count in [-1, 1] {
      _ = send("a", trial(7, [more_crews("surveyors", count, march(3), march(4))], no_search))
      expect send("a", adopt(7)).is_done()
      expect send("a", schedule()).work() == [("a", [span(1, 2), span(5, 5), span(8, 9)])]
    }

    links = send("a", explain("a")).explanation().links
    expect links.size == 1
      and links[0].reason.value is :calendar_gap(gap)
      and gap.days == [span(6, 7)]
    expect send("a", advance(march(2), [on("a", started: 1)], revision: 3)).shifts() == [-4]
    expect send("a", schedule()).work() == [("a", [span(1, 5)])]
  })
}
