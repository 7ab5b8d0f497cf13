// How a search streams its schedules, and how it ends.
import server/scenarios
import ../main { with_server }
import ../samples { many_surveys }
import ./events { send, send_all }
import ./requests { Effort, endless, schedule, stop, upload }

with scenarios

test "an uploaded plan gets a schedule" {
  with_server(() => {
    expect send("a", schedule()).code() == "missing"
    expect send("a", upload()).text
      == `{"id":1,"event":"done","revision":1,"ended_by":"rounds","step":0,"round":50,"cost":2200,`
        + `"programs":[{"name":"school","date":"2027-03-06"},{"name":"clinic","date":"2027-03-13"}],`
        + `"milestones":[{"name":"clinic-ready","date":"2027-03-13"}]}`
    expect send("b", schedule())
      .json("tasks")
      .starts_with(
        `[{"name":"clinic-survey","start":"2027-03-08",`
          + `"work":[{"from":"2027-03-08","through":"2027-03-12"}]}`
      )
  })
}

test "each improvement is better than the last, and the best is saved" {
  with_server(() => {
    events = send_all("a", [upload(many_surveys(), effort: Effort { rounds: 300 })])
    costs = events.filter(event => event.is_improvement()).map(event => event.cost())
    expect costs.size >= 3
    for i in 1..costs.size { expect costs[i] < costs[i - 1] and events[i].step() == i }
    expect events[costs.size].cost() == costs.last()
    expect send("a", schedule()).cost() == costs.last()
  })
}

test "other calls are answered while a search goes on, and it can be stopped" {
  with_server(() => {
    _ = send("a", upload())
    lines = [upload(effort: endless, name: "other", id: 5), schedule(id: 2), stop(5, id: 6)]
    done = send_all("a", lines).filter(event => event.is_done())
    expect done.map(event => event.id()) == [2, 6, 5]
    expect done[1].was_running() and done[2].ended_by() == "stop"
    expect not send("a", stop(5)).was_running()
  })
}

test "a search ends when its time is up" {
  with_server(() => {
    expect send("a", upload(effort: Effort { seconds: 0 })).ended_by() == "seconds"
  })
}

test "a connection can run only so many searches at once" {
  with_server(() => {
    searches = List.filled_by(17, id => upload(effort: endless, name: "plan{id}", id: id))
    stops = List.filled_by(16, id => stop(id, id: 100 + id))
    events = send_all("a", searches + stops)
    expect events.count(event => event.is_done()) == 32
    expect events.any(event => event.id() == 16 and event.code() == "full")
  })
}
