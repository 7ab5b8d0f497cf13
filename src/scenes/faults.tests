// Writes that race each other, or meet a crash or a failing disk.
import tasks
import server/scenarios { power_loss, set_disk_fault, start }
import ../main { with_server }
import ../samples { march, two_surveys }
import ./events { Event, send, send_all }
import ./requests {
  adopt, advance, delete, download, endless, extra_crew, late_permit, on, schedule, stop, trial,
  upload,
}

with scenarios

// Each kind of write, based on revision 1 and on a trial 7 of it.
fn writes() -> List<Text> {
  var shorter = two_surveys()
  (shorter.tasks[0].days, shorter.tasks[2].days) = (4, 4)
  [
    adopt(7),
    advance(march(3)),
    advance(march(8), [on("school-survey", left: 2)]),
    delete(revision: 1),
    upload(shorter, replaces: 1),
  ]
}

// The download after just this write.
fn outcome_of(write: Str) -> Event {
  var outcome = Event { text: "" }
  with_server(() => {
    _ = send("a", upload())
    _ = send("a", trial(7, [extra_crew]))
    expect send("a", write).is_done()
    outcome = send("a", download())
  })

  outcome
}

test "when two clients adopt at once, one wins and the other is told" {
  with_server(() => {
    _ = send("a", upload())
    tried = [send("a", trial(7, [extra_crew])), send("b", trial(7, [late_permit]))]
    replies = simulate(only: [], () => tasks.map(["a", "b"], client => send(client, adopt(7))))
    winner = replies.find_where(reply => reply.is_done()) else panic("one of them wins")
    expect replies[1 - winner].code() == "conflict"
    expect send("c", schedule()).cost() == tried[winner].cost()
  })
}

test "when two clients upload under one name at once, only one is saved" {
  with_server(() => {
    replies = simulate(only: [], () => tasks.map(["a", "b"], client => send(client, upload())))
    expect replies.filter(reply => not reply.is_done()).map(reply => reply.code()) == ["conflict"]
  })
}

test "of any two writes to one revision at once, just one is saved" {
  set_time_limit(120s)
  lines = [writes()[each(0..5)], writes()[each(0..5)]]
  outcomes = lines.map(line => outcome_of(line))
  with_server(() => {
    _ = send("a", upload())
    for client in ["0", "1"] { _ = send(client, trial(7, [extra_crew])) }
    replies = simulate(only: [], () => tasks.map_index(2, i => send("{i}", lines[i])))
    winner = replies.find_where(reply => reply.is_done()) else panic("one of them wins")
    expect replies[1 - winner].code()
      == if lines[winner] == delete(revision: 1) { "missing" } else { "conflict" }
    expect send("a", download()) == outcomes[winner]
  })
}

test "an upload can't overwrite work that started while it was searching" {
  with_server(() => {
    _ = send("a", upload())
    slow = upload(replaces: 1, effort: endless, id: 1)
    uploading = send_all("a", [slow, advance(march(3)), stop(1)]).filter(event => event.id() == 1)
    expect uploading[0].is_improvement() and uploading[1].code() == "conflict"
    expect send("b", download()).plan().tasks[2].started == march(1)
  })
}

test "a plan and its schedule survive a power failure" {
  with_server(() => {
    expect send("before", upload()).is_done()
    shown = send("before", schedule())
    power_loss()
    start([])
    expect send("after", schedule()) == shown
    expect send("after", upload()).code() == "conflict"
  })
}

test "whatever fails, a trial is adopted whole or not at all, and a confirmed one is kept" {
  with_server(() => {
    _ = send("writer", upload())
    _ = send("writer", trial(7, [extra_crew]))
    reply = simulate(() => send("writer", adopt(7)))

    shown = send("reader", schedule())
    found = (shown.revision(), shown.cost())
    expect found == (2, 1_500) or (found == (1, 2_200) and not reply.is_done())
  })
}

test "whatever fails, each kind of write is saved whole or not at all, and a confirmed one is kept" {
  set_time_limit(120s)
  write = writes()[each(0..5)]
  after = outcome_of(write)
  with_server(() => {
    _ = send("writer", upload())
    _ = send("writer", trial(7, [extra_crew]))
    before = send("writer", download())
    reply = simulate(() => send("writer", write))
    power_loss()
    start([])
    found = send("reader", download())
    expect found == after or (found == before and not reply.is_done())
  })
}

test "a save that fails is reported, and can be tried again" {
  with_server(() => {
    _ = send("a", upload())
    _ = send("a", trial(7, [extra_crew]))
    set_disk_fault(:full)
    expect send("a", adopt(7)).code() == "full"
    expect send("b", schedule()).revision() == 1
    set_disk_fault(:ok)
    expect send("a", adopt(7)).is_done()
  })
}

test "a delete that fails is reported, and leaves the plan" {
  with_server(() => {
    _ = send("a", upload())
    set_disk_fault(:full)
    expect send("a", delete(revision: 1)).code() == "full"
    expect send("b", schedule()).revision() == 1
  })
}
