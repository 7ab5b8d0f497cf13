// What a trial shows, how long it's kept, and how it's adopted.
import tasks
import server/scenarios
import ../main { with_server }
import ../samples { many_surveys, march, site_and_route }
import ./events { send, send_all }
import ./requests {
  adopt, call, endless, explain, extra_crew, late_permit, more_crews, new_permit, new_priority,
  no_search, schedule, stop, surveyor_lent, trial, upload, urgent_clinic, usual,
}

with scenarios

test "trials run at the same time, and don't affect each other or the saved plan" {
  with_server(() => {
    _ = send("a", upload())
    saved = send("a", schedule())
    lines = [trial(0, [extra_crew]), trial(1, [late_permit]), trial(2, [urgent_clinic])]
    clients = simulate(only: [], () => tasks.map(["a", "b"], client => send_all(client, lines)))
    for events in clients {
      done = events.filter(event => event.is_done()).sorted_by(event => event.id())
      expect done.map(event => event.shifts()) == [[0, -7, -7], [11, -7, -7], [7, -7, -7]]
    }

    expect send("a", schedule()) == saved
  })
}

test "a trial's schedule can be shown and explained, but only on its own connection" {
  with_server(() => {
    _ = send("a", upload())
    _ = send("a", trial(7, [late_permit]))
    why = explain("school-survey", :trial(7))
    expect send("a", why).json("origin")
      == `{"task":"school-survey","kind":"permit","date":"2027-03-10"}`
    first = send("a", schedule(:trial(7))).tasks()[0]
    expect first.name == "clinic-survey" and first.start == march(1)
    expect send("b", why).code() == "missing"
    of_both = call(9, "schedule", [`"trial": 7`, `"name": "capital"`])
    expect send("a", of_both).code() == "bad_call"
  })
}

test "a trial that changes nothing begins with the saved schedule" {
  with_server(() => {
    saved = send("a", upload(many_surveys()))
    first = send_all("a", [trial(2)])[0]
    expect saved.step() > 0 and first.cost() == saved.cost()
    expect first.shifts() == [0, 0, 0]
  })
}

test "a trial shows what a late permit does by itself, beside what the search makes of it" {
  with_server(() => {
    _ = send("a", upload(site_and_route()))
    events = send_all("a", [trial(7, [new_permit("site", march(3))], usual)])
    (first, last) = (events[0], events[events.size - 1])
    expect first.cost() == 3_400 and first.goals() == [(march(10), 4, 4), (march(17), 4, 4)]
    expect last.cost() == 2_900 and last.goals() == [(march(13), 7, 4), (march(6), -7, 4)]
  })
}

test "a new priority moves nothing by itself, and can be adopted that way" {
  with_server(() => {
    _ = send("a", upload(site_and_route()))
    saved = send("a", schedule()).tasks()
    direct = send("a", trial(7, [new_priority("road", 9)], no_search))
    expect direct.cost() == 11_800 and direct.goals() == [(march(6), 0, 0), (march(13), 0, 0)]
    searched = send("a", trial(8, [new_priority("road", 9)], usual))
    expect searched.cost() == 6_900 and searched.goals() == [(march(13), 7, 0), (march(6), -7, 0)]
    expect send("a", adopt(7)).is_done()
    expect send("a", schedule()).tasks() == saved
  })
}

test "if the saved order doesn't fit, a trial finds another and has no direct shifts" {
  with_server(() => {
    _ = send("a", upload(site_and_route()))
    changes = [new_permit("site", march(3)), surveyor_lent(from: march(13))]
    events = send_all("a", [trial(7, changes, each(usual, no_search))])
    last = events[events.size - 1]
    expect last.cost() == 2_900 and last.goals() == [(march(13), 7, none), (march(6), -7, none)]
    expect not events.any(event => event.text.contains("direct"))
  })
}

test "a search that's refused, at whatever stage, leaves no trial behind under its id" {
  (line, code, others_running) = each(
    (trial(7, [`{"kind": "crews", "crew": "surveyors", "cuont": 1}`]), "bad_call", 0),
    (trial(7, [extra_crew], name: "other"), "missing", 0),
    (trial(7, [extra_crew]), "full", 16),
    (trial(7, [more_crews("divers", 1)]), "missing", 0),
    (trial(7, [surveyor_lent()]), "no_room", 0),
    (call(7, "upload", [`"name": "capital"`, `"plan": {}`]), "bad_call", 0),
    (upload(id: 7), "full", 16),
    (upload(id: 7), "conflict", 0),
  )
  with_server(() => {
    _ = send("a", upload())
    expect send("a", trial(7, [extra_crew])).is_done()
    others = List.filled_by(others_running, i => trial(100 + i, effort: endless))
    stops = List.filled_by(others_running, i => stop(100 + i, id: 200 + i))
    events = send_all("a", others + [line] + stops)
    expect events.filter(event => event.id() == 7).map(event => event.code()) == [code]
    expect send("a", schedule(:trial(7))).code() == "missing"
    expect send("a", adopt(7)).code() == "missing"
  })
}

test "a trial with a bad field doesn't leave an older one to be adopted in its place" {
  with_server(() => {
    _ = send("a", upload())
    expect send("a", trial(7, [extra_crew])).is_done()
    expect send("a", trial(7, [new_priority("clinic", 0)])).code() == "bad_call"
    expect not send("a", adopt(7)).is_done()
  })
}

test "any other call can use a trial's id, and leaves the trial alone even if it's refused" {
  with_server(() => {
    _ = send("a", upload())
    _ = send("a", trial(7, [extra_crew]))
    expect send("a", call(7, "explain", [`"trial": 7`, `"tsak": "x"`])).code() == "bad_call"
    expect send("a", adopt(7, id: 7)).is_done()
  })
}

test "a connection keeps its latest 32 trials" {
  with_server(() => {
    _ = send("a", upload())
    for id in 0..33 { _ = send("a", trial(id, [extra_crew])) }
    expect send("a", schedule(:trial(0), id: 99)).code() == "missing"
    expect send("a", schedule(:trial(1), id: 99)).is_done()
  })
}

test "an adopted trial becomes the saved plan, and trials of the old revision can't replace it" {
  with_server(() => {
    _ = send("a", upload())
    _ = send_all("a", [trial(7, [extra_crew]), trial(8, [late_permit])])
    expect send("a", adopt(7)).revision() == 2
    expect send("b", schedule()).cost() == 1_500
    expect send("a", adopt(8)).code() == "conflict"
    expect send("a", trial(9)).shifts() == [0, 0, 0]
  })
}

test "a trial can't be adopted until it has ended" {
  with_server(() => {
    _ = send("a", upload())
    events = send_all("a", [trial(7, [extra_crew], endless), adopt(7, id: 3), stop(7)])
    expect events.filter(event => event.id() == 3)[0].code() == "conflict"
    expect send("a", adopt(7)).is_done()
  })
}
