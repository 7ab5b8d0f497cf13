// Trials that leave a task out, or take away all its days.
import server/scenarios { power_loss, start }
import ../main { with_server }
import ../plan { Task }
import ../report { Report }
import ../samples { march, plan_of, site_ready_route, span, survey }
import ./events { send, send_all }
import ./requests {
  adopt, advance, download, dropping, explain, new_duration, new_permit, no_search, on, schedule,
  trial, upload, usual, waiting,
}

with scenarios

// Saves `site_ready_route`, with three days of `paving` after `route`.
fn with_paving(scene: fn()) {
  var plan = site_ready_route()
  plan.tasks.push(Task { name: "paving", program: "road", days: 3, after: ["route"] })
  with_server(() => {
    expect send("a", upload(plan)).cost() == 2_500
    scene()
  })
}

test "a trial without a task frees its crews, and leaves the saved plan alone" {
  with_paving(() => {
    saved = send("a", schedule())
    tried = send("a", trial(7, [dropping("site")], usual))
    expect tried.cost() == 800
    expect tried.goals() == [(march(1), -5, -5), (march(9), -7, -7), (march(1), -5, -5)]
    expect send("a", schedule(:trial(7))).work()
      == [("ready", []), ("route", [span(1, 5)]), ("paving", [span(6, 8)])]
    expect send("a", explain("paving", :trial(7))).json("links")
      == `[{"kind":"prerequisite","task":"paving","text":"paving waited for route until `
        + `2027-03-06.","prerequisite":"route","date":"2027-03-06"}]`
    expect send("a", explain("site", :trial(7))).code() == "missing"
    expect send("a", schedule()) == saved and saved.work()[0] == ("site", [span(1, 5)])
  })
}

test "two trials at once can drop a program's last work and a milestone" {
  with_paving(() => {
    lines = [trial(7, [dropping("paving")], usual), trial(8, [dropping("ready")], usual)]
    events = send_all("a", lines)
    done = events.filter(event => event.is_done()).sorted_by(event => event.id())
    expect done.map(event => event.cost()) == [2_200, 2_500]
    expect done[0].goals() == [(march(6), 0, 0), (march(13), -3, -3), (march(6), 0, 0)]
    expect done[1].goals() == [(march(6), 0, 0), (march(16), 0, 0)]
    expect not events.any(event => event.id() == 8 and event.text.contains("ready"))
  })
}

test "an adopted drop survives a restart, and its download can be uploaded again" {
  with_paving(() => {
    _ = send("a", trial(7, [dropping("route")], usual))
    expect send("a", adopt(7)).is_done()
    power_loss()
    start([])
    shown = send("b", schedule())
    expect shown.work()[2] == ("paving", [span(1, 3)]) and shown.cost() == 1_300
    expect shown.goals() == [(march(6), none, none), (march(4), none, none), (march(6), none, none)]
    plan = send("b", download()).plan()
    expect plan.tasks.map(task => task.name) == ["site", "ready", "paving"]
    expect plan.tasks[2].after == []
    expect send("b", upload(plan, replaces: 2)).cost() == 1_300
  })
}

test "a program that loses its last task stays in the plan, with no date" {
  with_paving(() => {
    for event in send_all("a", [trial(7, [dropping("paving"), dropping("route")], usual)]) {
      expect event.cost() == 1_000 and event.goals() == [(march(6), 0, 0), (march(6), 0, 0)]
      expect not event.text.contains("road")
    }

    expect send("a", adopt(7)).is_done()
    plan = send("a", download()).plan()
    expect plan.programs.map(program => program.name) == ["school", "road"]
    expect plan.tasks.map(task => task.name) == ["site", "ready"]
  })
}

test "a change can't name a task that's unknown, or that an earlier change dropped" {
  route = dropping("route")
  shorter = new_duration("route", 2)
  with_paving(() => {
    expect send("a", trial(7, [dropping("bridge")])).code() == "missing"
    for second in [route, shorter, new_permit("route", march(3))] {
      expect send("a", trial(7, [route, second])).code() == "missing"
    }

    expect send("a", trial(7, [shorter, route], usual)).cost() == 1_300
  })
}

test "a task that an update holds isn't listed as held if it's dropped" {
  with_paving(() => {
    tried = send("a", trial(7, [dropping("route")], usual, march(15), [on("site", finished: 9)]))
    expect tried.held() == ["paving"] and tried.cost() == 300
    expect tried.goals() == [(march(10), 4, 4), (march(18), 2, 2), (march(10), 4, 4)]
    expect send("a", schedule(:trial(7))).work()[2] == ("paving", [span(15, 17)])
  })
}

test "a task can't be dropped once it has started, whether it's under way, done or passed" {
  changes = [dropping(each("site", "ready", "route"))]
  with_paving(() => {
    expect send("a", trial(7, changes, today: march(9))).code() == "started"
    not_begun: List<Report> = [waiting("site"), waiting("route")]
    expect send("a", trial(7, changes, today: march(9), progress: not_begun)).is_done()
    _ = send("a", advance(march(9)))
    expect send("a", trial(7, changes)).code() == "started"
  })
}

test "a task that's left with no days becomes a milestone, which has no shifts" {
  plan = plan_of([survey("a", "p", 3), Task { name: "cure", program: "p", days: 4, after: ["a"] }])
  with_server(() => {
    _ = send("a", upload(plan, effort: no_search))
    tried = send("a", trial(7, [new_duration("cure", 0)], no_search))
    expect tried.cost() == 300 and tried.goals()[0] == (march(4), -4, -4)
    expect tried.json("milestones") == `[{"name":"cure","date":"2027-03-04"}]`
  })
}
