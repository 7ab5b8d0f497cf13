// Replacing, downloading and deleting saved plans.
import server/scenarios
import ../main { with_server }
import ../plan { Plan }
import ../samples { many_surveys, march, plan_of, site_and_route, survey, two_surveys }
import ./events { send }
import ./requests {
  Effort, adopt, advance, delete, download, extra_crew, no_search, plans, schedule, trial, upload,
}

with scenarios

test "a plan that contradicts itself isn't saved" {
  var unsound = two_surveys()
  unsound.tasks[1].after = ["x"]
  with_server(() => {
    expect send("a", upload(unsound)).code() == "bad_plan"
    expect send("a", upload()).is_done()
  })
}

test "an old file can't set a plan's date back" {
  with_server(() => {
    _ = send("a", upload(site_and_route()))
    expect send("a", advance(march(8))).is_done()
    listed = send("a", plans())
    current = send("a", download()).plan()
    outdated = Plan { ..current, today: march(5) }
    refused = send("a", upload(outdated, replaces: 2))
    expect not refused.is_done()
    expect refused.code() == "bad_call" and refused.message().contains("2027-03-08")
    expect send("a", upload(outdated, replaces: 1)).code() == "conflict"
    expect send("a", plans()) == listed
    expect send("a", upload(current, replaces: 2)).is_done()
  })
}

test "no call sets a plan's date back until it's deleted, and revisions count across plans" {
  first = plan_of([survey("a", "p", 5)])
  (backward, message) = each<(Text, Text)>(
    (advance(march(5), revision: 3), "the plan is already at 2027-03-08"),
    (advance(march(5), some([]), revision: 3), "the plan is already at 2027-03-08"),
    (trial(7, [], no_search, march(5)), "the plan is already at 2027-03-08"),
    (upload(first, replaces: 3, effort: no_search), "capital is already at 2027-03-08"),
  )
  with_server(() => {
    expect send("a", upload(first, effort: no_search)).revision() == 1
    expect send("a", upload(first, effort: no_search, name: "other")).revision() == 2
    expect send("a", advance(march(8))).revision() == 3
    refused = send("a", backward)
    expect refused.code() == "bad_call" and refused.message() == message
    expect send("a", delete(revision: 3)).is_done()
    again = send("a", upload(first, effort: no_search))
    expect again.revision() == 4 and again.cost() == 500
  })
}

test "a downloaded plan has its adopted changes and started work, and can be uploaded again" {
  with_server(() => {
    _ = send("a", upload())
    _ = send("a", trial(7, [extra_crew]))
    _ = send("a", adopt(7))
    _ = send("a", advance(march(3), revision: 2))
    before = send("a", schedule()).tasks()
    downloaded = send("a", download()).plan()
    expect send("a", upload(downloaded, replaces: 3)).revision() == 4
    expect send("a", schedule()).tasks() == before
  })
}

test "uploading a plan again doesn't throw away the schedule that was adopted" {
  with_server(() => {
    first = send("a", upload(many_surveys()))
    _ = send("a", trial(7, effort: Effort { rounds: 1_000 }))
    adopted = send("a", adopt(7))
    expect adopted.cost() < first.cost()
    expect send("a", upload(many_surveys(), replaces: 2)).cost() <= adopted.cost()
  })
}

test "a deleted plan is gone, and its trials can't replace a new one of the same name" {
  with_server(() => {
    _ = send("a", upload())
    _ = send("a", trial(7, [extra_crew]))
    expect send("b", delete(revision: 2)).code() == "conflict"
    expect send("b", delete(revision: 1)).is_done()
    expect send("b", plans()).json("plans") == "[]"
    expect send("a", adopt(7)).code() == "missing"

    _ = send("b", upload())
    expect send("b", plans()).json("plans")
      == `[{"name":"capital","revision":2,"today":"2027-03-01"}]`
    expect send("a", adopt(7)).code() == "conflict"
  })
}

test "a connection sees each save, whichever plan it looked at last" {
  with_server(() => {
    _ = send("a", upload())
    _ = send("a", upload(many_surveys(), name: "other"))
    expect send("b", schedule(:saved("other"))).summary().programs[0].name == "p0"
    expect send("b", schedule()).cost() == 2_200
    _ = send("a", trial(7, [extra_crew]))
    _ = send("a", adopt(7))
    expect send("b", schedule()).cost() == 1_500
  })
}
