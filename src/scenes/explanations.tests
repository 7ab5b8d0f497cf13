// What `explain` says.
import json
import server/scenarios
import ../links { CalendarGap, Explanation, Origin, Prerequisite, Reason }
import ../main { with_server }
import ../plan { Crew, Name, Plan, Span, Task }
import ../random_plans { days_after }
import ../samples { march, milestone, plan_of, span, survey }
import ./events { send }
import ./requests { adopt, advance, explain, no_search, surveyor_lent, trial, upload, usual }

with scenarios

// `a` takes five days of the one surveyor and started on 1 March, and the milestone `m` follows it.
fn started_survey(today: Int, work: List<Span>? = none) -> Plan {
  plan_of(
    [Task { ..survey("a", "p", 5), started: march(1), work }, milestone("m", "p", ["a"])],
    today,
  )
}

fn away(crew: Name, days: List<Span>) -> Reason {
  :calendar_gap(CalendarGap { crew, needed: 1, days })
}

fn reasons(explanation: Explanation) -> List<Reason> {
  explanation.links.map(link => link.reason.value)
}

test "a milestone is traced back through a prerequisite, a weekend and a busy crew" {
  with_server(() => {
    _ = send("a", upload())
    trace = send("a", explain("clinic-ready"))
    links = json.parse(trace.json("links"))
    expect links.root().items().map(link => link.at("kind").text())
      == ["prerequisite", "calendar_gap", "crew_shortage"]
    expect links.root().item(2).json()
      == `{"kind":"crew_shortage","task":"clinic-survey","text":"clinic-survey needed 1 of the 1 `
        + `surveyors on 2027-03-05, but school-survey had 1.","crew":"surveyors",`
        + `"date":"2027-03-05","needed":1,"on_duty":1,"in_use":1,"holders":["school-survey"],`
        + `"next":"school-survey"}`
    expect trace.json("origin") == `{"task":"school-survey","kind":"today","date":"2027-03-01"}`
  })
}

test "an explanation prefers a prerequisite to a permit of the same date" {
  (permit, texts, origin) = each<(Int, List<Text>, Origin)>(
    (4, ["b waited for a until 2027-03-04."], Origin { task: "a", kind: :today, date: march(1) }),
    (5, [], Origin { task: "b", kind: :permit, date: march(5) }),
  )
  plan =
    plan_of([survey("a", "p", 3), Task { ..survey("b", "p", 1, ["a"]), permit: march(permit) }])
  with_server(() => {
    _ = send("a", upload(plan, effort: no_search))
    found = send("a", explain("b")).explanation()
    expect found.links.map(link => link.text) == texts and found.origin == origin
  })
}

test "an explanation names a loan that delays started work, both before and after it has begun" {
  with_server(() => {
    expect send("a", upload(started_survey(today: 2))).is_done()
    _ = send("a", trial(7, [surveyor_lent(march(3), march(31))], usual))
    of_m = send("a", explain("m", :trial(7))).explanation()
    of_a = send("a", explain("a", :trial(7))).explanation()
    expect of_m.links.map(link => link.text)
      == ["m waited for a until 2027-04-06.", "a lost 31 days to the calendar for surveyors."]
    weekend = Span { from: days_after(march(31), 3), through: days_after(march(31), 4) }
    expect reasons(of_m)[1] == away("surveyors", [span(3, 31), weekend])
    expect of_m.origin == Origin { task: "a", kind: :started, date: march(1) }
    expect of_a.links == [of_m.links[1]] and of_a.origin == of_m.origin

    expect send("a", adopt(7)).is_done() and send("a", advance(march(15), revision: 2)).is_done()
    expect send("a", explain("m")).explanation() == of_m
    expect send("a", explain("a")).explanation() == of_a
  })
}

test "each of a started task's gaps is put down to the first of its crews that was away" {
  var plan = started_survey(today: 2)
  plan.crews.push(Crew { name: "rig", count: 1, closed: [span(3, 4)] })
  plan.tasks[0].crews["rig"] = 1
  with_server(() => {
    _ = send("a", upload(plan, effort: no_search))
    found = send("a", explain("a")).explanation()
    expect reasons(found) == [away("surveyors", [span(6, 7)]), away("rig", [span(3, 4)])]
    expect found.origin == Origin { task: "a", kind: :started, date: march(1) }
  })
}

test "a day that started work skipped with its crews on duty gets no link" {
  with_server(() => {
    plan = started_survey(today: 8, work: [span(1, 2), span(4, 5), span(8, 8)])
    expect send("a", upload(plan)).is_done()
    expect reasons(send("a", explain("m")).explanation()) == [
      :prerequisite(Prerequisite { prerequisite: "a", date: march(9) }),
      away("surveyors", [span(6, 7)]),
    ]
  })
}
