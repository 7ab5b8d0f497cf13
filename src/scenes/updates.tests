// Entering a new date and progress, by `advance` or in a trial.
import time { Date }
import server/scenarios { power_loss, start }
import ../main { with_server }
import ../random_plans { days_after }
import ../report { Report }
import ../samples { march, site_ready_route, span }
import ./events { send, send_all }
import ./requests {
  adopt, advance, download, more_crews, new_permit, new_priority, on, plans, schedule,
  surveyor_lent, trial, upload, usual, waiting,
}

with scenarios

fn with_saved_plan(scene: fn()) {
  with_server(() => {
    expect send("a", upload(site_ready_route())).is_done()
    scene()
  })
}

fn saved_starts() -> List<Date?> { send("a", download()).plan().tasks.map(task => task.started) }

test "an overrun holds what follows it, and can be corrected after a restart" {
  with_saved_plan(() => {
    overrun = send("a", advance(march(8), [on("site", left: 2)]))
    work = send("a", schedule()).work()
    expect work[0] == ("site", [span(1, 5), span(8, 9)])
    expect work[2] == ("route", [span(10, 12), span(15, 16)])
    expect send("a", download()).plan().tasks[0].days == 7
    expect overrun.goals() == [(march(10), 4, none), (march(17), 4, none), (march(10), 4, none)]
    expect overrun.cost() == 1_300 and overrun.held() == ["ready"]

    power_loss()
    start([])
    finish = send("b", advance(march(9), [on("site", finished: 8)], revision: 2))
    expect send("b", download()).plan().tasks[0].days == 6
    expect finish.goals() == [(march(9), -1, none), (march(16), -1, none), (march(9), -1, none)]
    expect finish.held() == []
  })
}

test "an unreported task is held if an overrun had its crew" {
  with_saved_plan(() => {
    late = send("a", advance(march(15), [on("site", finished: 9)]))
    expect saved_starts() == [march(1), march(10), none] and late.held() == ["route"]
    expect send("a", schedule()).work()[2] == ("route", [span(15, 19)])
    expect late.shifts() == [4, 7, 4]
  })
}

test "a task that's reported to have started late isn't held" {
  with_saved_plan(() => {
    late = send("a", advance(march(15), [on("site", finished: 9), on("route", started: 10)]))
    expect send("a", schedule()).work()[2] == ("route", [span(10, 12), span(15, 16)])
    expect late.shifts() == [4, 4, 4] and late.held() == []
  })
}

test "an early finish brings waiting work forward" {
  with_saved_plan(() => {
    early = send("a", advance(march(4), [on("site", finished: 3)]))
    expect send("a", download()).plan().tasks[0].days == 3
    expect saved_starts() == [march(1), none, none]
    expect send("a", schedule()).work()[2] == ("route", [span(4, 5), span(8, 10)])
    expect early.goals() == [(march(4), -2, none), (march(11), -2, none), (march(4), -2, none)]
  })
}

test "an early finish that's reported late passes its milestone, but starts nothing sooner" {
  with_saved_plan(() => {
    early = send("a", advance(march(9), [on("site", finished: 3)]))
    expect saved_starts() == [march(1), march(4), march(8)] and early.shifts() == [-2, 0, -2]
  })
}

test "an update that can't be right is refused, and saves nothing" {
  (report, code, named) = each<(Report, Text, Text)>(
    (waiting("site"), "started", "site"),
    (on("site", started: 2), "started", "site"),
    (on("site", finished: 2), "started", "site"),
    (on("route", started: 5), "started", "surveyors"),
    (on("site", left: 0), "bad_call", "site"),
    (on("site", finished: 8), "bad_call", "site"),
    (on("ready", left: 1), "bad_call", "ready"),
    (on("route", left: 3), "bad_call", "route"),
    (on("site", finished: 6), "bad_plan", "site"),
    (on("ready", started: 5), "bad_plan", "ready"),
    (on("bridge", left: 1), "missing", "bridge"),
  )
  with_saved_plan(() => {
    _ = send("a", advance(march(4)))
    before = send("a", download())
    refused = send("a", advance(march(8), [report], revision: 2))
    expect refused.code() == code and refused.message().contains(named)
    expect send("a", download()) == before
  })
}

test "an advance has shifts and held tasks only if it's given progress, and never goes back" {
  with_saved_plan(() => {
    plain = send("a", advance(march(3)))
    expect plain.is_done() and not plain.text.contains("shift") and not plain.text.contains("held")
    empty = send("a", advance(march(4), some([]), revision: 2))
    expect empty.shifts() == [0, 0, 0] and empty.held() == []
    expect send("a", advance(march(3), some([]), revision: 3)).code() == "bad_call"
  })
}

test "a trial can look at an update with its changes, and adopting it saves both" {
  with_saved_plan(() => {
    events =
      send_all("a", [trial(7, [new_priority("road", 9)], usual, march(3), [waiting("site")])])
    (first, last) = (events[0], events[events.size - 1])
    expect first.cost() == 14_000
    expect first.goals() == [(march(10), 4, 4), (march(17), 4, 4), (march(10), 4, 4)]
    expect last.cost() == 9_100 and last.held() == []
    expect last.goals() == [(march(17), 11, 4), (march(10), -3, 4), (march(17), 11, 4)]
    expect send("a", plans()).json("plans").contains("2027-03-01")
    expect send("a", adopt(7)).is_done()
    expect send("a", plans()).json("plans").contains("2027-03-03")
    expect saved_starts() == [none, none, none]
  })
}

test "a trial can look at an overrun without moving the date" {
  with_saved_plan(() => {
    _ = send("a", advance(march(3)))
    tried = send("a", trial(7, effort: usual, progress: [on("site", left: 4)]))
    expect send("a", schedule(:trial(7))).work()[0] == ("site", [span(1, 5), span(8, 8)])
    expect tried.goals() == [(march(9), 3, 3), (march(16), 3, 3), (march(9), 3, 3)]
  })
}

test "a trial's changes meet the plan as it is on the trial's date" {
  with_saved_plan(() => {
    expect send("a", trial(7, [new_permit("site", march(3))], today: march(2))).code() == "started"
    expect send("a", trial(7, today: days_after(march(1), -1))).code() == "bad_call"
    tried = send("a", trial(7, [surveyor_lent(through: march(4))], usual, today: march(4)))
    expect tried.shifts() == [3, 3, 3] and not tried.text.contains("held")
    expect send("a", schedule(:trial(7))).work()[0]
      == ("site", [span(1, 3), span(5, 5), span(8, 8)])
  })
}

test "an update that needs an extra crew is accepted once that crew has been saved" {
  with_saved_plan(() => {
    both_at_work: List<Report> = [on("site", started: 1), on("route", started: 2)]
    hire = more_crews("surveyors", 1, from: march(1))
    expect send("a", trial(7, [hire], today: march(4), progress: both_at_work)).code() == "started"
    _ = send("a", trial(7, [hire]))
    _ = send("a", adopt(7))
    expect send("a", advance(march(4), both_at_work, revision: 2)).is_done()
    expect send("a", schedule()).work()
      == [("site", [span(1, 5)]), ("ready", []), ("route", [span(2, 5), span(8, 8)])]
  })
}

test "a closure before an update's date is accepted if it's saved first" {
  with_saved_plan(() => {
    closure = surveyor_lent(march(3), march(3))
    _ = send("a", advance(march(2)))
    expect send("a", trial(7, [closure], usual, today: march(5))).code() == "started"
    _ = send("a", trial(7, [closure], usual))
    _ = send("a", adopt(7))
    expect send("a", advance(march(5), revision: 3)).is_done()
    expect send("a", schedule()).work()[0] == ("site", [span(1, 2), span(4, 5), span(8, 8)])
  })
}
