// Plans whose crews leave, so that few orders of work fit, or none.
import random { Rng }
import server/scenarios
import ../main { with_server }
import ../plan { Crew, Extra, Plan, Span, Weekday }
import ../report { Report }
import ../samples { march, plan_of, site_ready_route, span, survey }
import ./events { Event, send, send_all }
import ./requests {
  Effort, Subject, adopt, advance, dropping, endless, more_crews, no_search, on, plans, saved_plan,
  schedule, stop, surveyor_lent, trial, upload, usual,
}

with scenarios

// Saves `a`, `b` and `c` in that order. `c` also needs a rig, which is hired through 12 March.
fn save_with_rig() {
  var plan = plan_of([survey("a", "p", 2), survey("b", "p", 3, ["a"]), survey("c", "p", 3)])
  plan.crews.push(Crew { name: "rig", count: 0, extra: [Extra { count: 1, through: march(12) }] })
  plan.tasks[2].crews["rig"] = 1
  _ = send("a", upload(plan, effort: no_search))
  expect send("a", schedule()).work()
    == [("a", [span(1, 2)]), ("b", [span(3, 5)]), ("c", [span(8, 10)])]
}

fn try_overrun(left: Int, changes: [Text] = []) -> Event {
  send("a", trial(7, changes, no_search, march(2), [on("a", left: left)]))
}

// Saves a few surveys, which one surveyor does with no day off.
fn save_surveys(edit rng: Rng) -> Plan {
  var plan = plan_of(List.filled_by(rng.between(2, 6), i => survey("t{i}", "p", rng.between(2, 4))))
  plan.crews[0].weekdays = Weekday.all
  expect send("a", upload(plan)).is_done()
  plan
}

type Crowding = upload | replacement | loan

// A search 7 in which that surveyor leaves a day too soon, so each survey fits but not all
// together.
fn crowded_search(take plan: Plan, how: Crowding, effort: Effort) -> Text {
  last_day = march(plan.tasks.sum(task => task.days))
  plan.crews[0].extra = [Extra { count: -1, from: last_day }]
  match how {
    :upload => upload(plan, effort: effort, name: "other", id: 7)
    :replacement => upload(plan, replaces: 1, effort: effort, id: 7)
    :loan => trial(7, [surveyor_lent(from: last_day)], effort)
  }
}

fn says_effort_may_help(event: Event) -> Bool {
  event.code() == "no_room" and event.message().contains("more effort may find a schedule")
}

test "an update that outlasts its crews has no room, in an advance or a trial" {
  with_server(() => {
    expect send("a", upload(site_ready_route())).is_done()
    _ = send("a", trial(7, [surveyor_lent(from: march(16))], usual))
    _ = send("a", adopt(7))
    overrun: List<Report> = [on("site", left: 2)]
    lines = [advance(march(8), overrun, revision: 2), trial(7, [], no_search, march(8), overrun)]
    for event in send_all("a", lines) {
      expect event.code() == "no_room" and event.message().contains("route")
    }
  })
}

test "an overrun that the saved order can't take gets another, in a trial and an advance alike" {
  (left, cost, end, work) = each<(Int, Int, Int, List<List<Span>>)>(
    (4, 1_400, 16, [[span(1, 5)], [span(11, 12), span(15, 15)], [span(8, 10)]]),
    (6, 1_600, 18, [[span(1, 5), span(8, 9)], [span(15, 17)], [span(10, 12)]]),
  )
  with_server(() => {
    save_with_rig()
    tried = try_overrun(left)
    expect tried.is_done()
    saved = send("a", advance(march(2), [on("a", left: left)]))
    for (event, subject) in [(tried, Subject.trial(7)), (saved, saved_plan)] {
      expect event.cost() == cost and event.goals() == [(march(end), end - 11, none)]
      expect event.held() == []
      expect send("a", schedule(subject)).work().map(row => row.1) == work
    }
  })
}

test "an overrun that no order can take has no room, and saves nothing" {
  with_server(() => {
    save_with_rig()
    expect try_overrun(7).code() == "no_room"
    expect send("a", advance(march(2), [on("a", left: 7)])).code() == "no_room"
    expect send("a", schedule()).revision() == 1
  })
}

test "a change can't rescue an update that has no room, but can make the saved order fit" {
  longer_hire = more_crews("rig", 1)
  with_server(() => {
    save_with_rig()
    expect try_overrun(7, [longer_hire]).code() == "no_room"
    tried = try_overrun(4, [longer_hire])
    expect tried.is_done() and tried.goals() == [(march(16), 5, 5)]
    expect send("a", schedule(:trial(7))).work()[1] == ("b", [span(8, 10)])
  })
}

test "a drop can't rescue an update that has no room, but can make the saved order fit" {
  with_server(() => {
    save_with_rig()
    expect try_overrun(7, [dropping("c")]).code() == "no_room"
    tried = try_overrun(4, [dropping("b")])
    expect tried.cost() == 900 and tried.goals() == [(march(11), 0, 0)]
    expect send("a", schedule(:trial(7))).work() == [("a", [span(1, 5)]), ("c", [span(8, 10)])]
  })
}

test "a search that finds no schedule uses all its rounds, and says that more may help" (
  seed: u64,
  how: Crowding,
) {
  set_time_limit(120s)
  with_server(() => {
    var rng = random.new(seed)
    rounds = rng.below(400)
    refused = send("a", crowded_search(save_surveys(edit rng), how, Effort { rounds, seed }))
    expect says_effort_may_help(refused) and refused.message().contains(" after {rounds} round")
    expect send("a", plans()).json("plans").count("revision") == 1
  })
}

test "a search that has no schedule yet ends when it's stopped, or when its time is up" {
  how = each(Crowding.all)
  with_server(() => {
    var rng = random.new(0)
    saved = save_surveys(edit rng)
    events = send_all("a", [crowded_search(saved, how, endless), stop(7)])
    expect events[0].was_running() and says_effort_may_help(events[1])
    expect says_effort_may_help(send("a", crowded_search(saved, how, Effort { seconds: 0 })))
  })
}
