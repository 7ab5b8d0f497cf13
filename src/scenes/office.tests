// Two clients make generated calls in turn, and a plain model says what the server should answer.
import json
import random { Rng }
import time { Date }
import server/scenarios { power_loss, start }
import ../audit { Audit, direct_from }
import ../changes { Change, DroppedTask }
import ../main { with_server }
import ../model
import ../plan { Plan }
import ../random_plans { days_after, some_changes, some_drops, some_plan, some_reports }
import ../report { Report }
import ../update_model
import ./events { Event, send }
import ./requests {
  Effort, Subject, adopt, advance, delete, download, explain, no_search, saved_plan, schedule,
  trial, upload,
}

with scenarios

const quick = Effort { rounds: 5 }

type Client = ann | bo

type Action =
  | replace(Client)
  | upload_again(Client)
  | upload_backdated(Client)
  | begin_trial(Client)
  | adopt_trial(Client)
  | advance(Client)
  | enter_progress(Client)
  | try_update(Client)
  | delete(Client)
  | look(Client)
  | lose_power

type Actions = List<Action> where it.size <= 16

// A plan as a client is shown it, and the saved revision that it is or began from.
data Version { revision: Int, audit: Audit }

// What the server should have, and what each client last saw and tried.
type Office {
  rng: Rng,
  max_tasks: Int = 8,
  saved: Version? = none,
  last_revision: Int = 0,
  seen: [Int?; 2] = [none, none],
  trials: [Version?; 2] = [none, none],
  restarts: Int = 0,
}

fn Office.send(self, client: Client, line: Str) -> Event { send("{client}{@restarts}", line) }

// Audits the schedule and the explanations that the server sends for a plan or a trial.
fn Office.audited(self, client: Client, subject: Subject, plan: Plan) -> Audit {
  shown = @send(client, schedule(subject))
  audit = Audit { plan, dates: shown.tasks() }
  audit.check_schedule()
  audit.check_summary(shown.summary())
  if plan.tasks.last() is some(task) {
    explained = @send(client, explain(task.name, subject))
    audit.check_explanation(task.name, explained.explanation())
  }

  audit
}

// Expects a write to go ahead only if it's based on the saved revision, and says whether it did.
fn Office.is_accepted(self, reply: Event, based_on: Int?) -> Bool {
  if based_on == @saved?.revision {
    expect reply.is_done()
    return true
  }

  expect reply.code() == if @saved is none { "missing" } else { "conflict" }
  false
}

fn Office.note_save(edit self, client: Client, reply: Event, audit: Audit) {
  @last_revision += 1
  expect reply.revision() == @last_revision
  if @saved?.audit is some(before) { audit.check_past(before) }

  @saved = Version { revision: @last_revision, audit }
  @seen[Int(client)] = @last_revision
}

// Uploads the saved plan again with every waiting task a day longer, or a new one if there's none.
fn Office.replace(edit self, client: Client) {
  var plan = copy @saved?.audit.plan else some_plan(edit @rng, @max_tasks)
  for edit task in plan.tasks {
    if task.started is none and task.days > 0 { task.days += 1 }
  }

  seen = @seen[Int(client)]
  reply = @send(client, upload(plan, replaces: seen, effort: quick))

  // If an adopted trial lent crews out for good, the longer tasks may not fit before they leave.
  if model.may_have_no_room(plan) and not reply.is_done() and reply.code() == "no_room" { return }
  if @is_accepted(reply, seen) {
    @note_save(client, reply, @audited(client, saved_plan, plan))
  }
}

// The same plan in another order is always accepted, and costs no more even without a search.
fn Office.upload_again(edit self, client: Client) {
  saved = @saved else return
  var plan = copy saved.audit.plan
  @rng.shuffle(edit plan.tasks)
  cost = @send(client, schedule()).cost()
  reply = @send(client, upload(plan, replaces: saved.revision, effort: no_search))
  expect reply.is_done() and reply.cost() <= cost
  @note_save(client, reply, @audited(client, saved_plan, plan))
}

// An earlier date is refused as such, even if the file also lacks work that has started since, or
// has work that started after its date.
fn Office.upload_backdated(edit self, client: Client) {
  saved = @saved else return
  seen = @seen[Int(client)] else return
  var plan = copy saved.audit.plan
  plan.today = days_after(plan.today, -@rng.between(1, 10))
  if @rng.chance(0.5) {
    for edit task in plan.tasks { (task.started, task.work) = (none, none) }
  }

  reply = @send(client, upload(plan, replaces: seen))
  expect not reply.is_done()
  if seen == saved.revision {
    expect reply.code() == "bad_call" and reply.message().contains("{saved.audit.plan.today}")
  } else {
    expect reply.code() == "conflict"
  }
}

fn Office.some_update(edit self, saved: Audit) -> (Date, List<Report>) {
  today = days_after(saved.plan.today, @rng.below(8))
  (today, some_reports(edit @rng, saved.plan, saved.dates, today))
}

fn Office.begin_trial(edit self, client: Client, with_update: Bool = false) {
  saved = @saved else return
  picked = some_changes(edit @rng, saved.audit.plan)
  rounds = if @rng.chance(0.3) { 0 } else { 5 }
  effort = Effort { rounds, seed: u64(@rng.below(100)) }
  changes = picked.map(change => json.encode(change))
  (today, reports) = @some_update(saved.audit)
  line = if with_update {
    trial(7, changes, effort, today, reports)
  } else {
    trial(7, changes, effort)
  }

  reply = @send(client, line)
  @trials[Int(client)] = none

  var from = copy saved.audit.plan
  if with_update {
    from = expect_update(reply, saved.audit, today, reports, picked) else return
  }

  if model.bad_change(from, picked) is some(code) {
    expect reply.code() == code.name
    return
  }

  changed = model.changed(from, picked)
  if model.changed_fault(changed) is some(code) {
    expect reply.code() == code.name
    return
  }

  plan = model.made_up(changed) else panic("it has no fault")
  if reply.is_done() {
    audit = @audited(client, :trial(7), plan)
    audit.check_summary(reply.summary(), saved.audit)
    if rounds == 0 and direct_from(plan, saved.audit) is some(direct) { expect audit == direct }
    @trials[Int(client)] = Version { revision: saved.revision, audit }
  } else {
    expect reply.code() == "no_room" and model.may_have_no_room(plan)
  }
}

fn Office.adopt_trial(edit self, client: Client) {
  reply = @send(client, adopt(7))
  tried = @trials[Int(client)] else {
    expect reply.code() == "missing"
    return
  }

  if @is_accepted(reply, tried.revision) { @note_save(client, reply, tried.audit) }
}

fn Office.advance(edit self, client: Client) {
  seen = @seen[Int(client)] else return
  Audit { plan, dates } = @saved?.audit else return
  today = days_after(plan.today, @rng.below(8))
  reply = @send(client, advance(today, revision: seen))
  if @is_accepted(reply, seen) {
    @note_save(client, reply, Audit { plan: model.advanced(plan, dates, today), dates })
  }
}

// Returns the plan that an update has to give, or none if it has to be refused, as it was.
fn expect_update(
  reply: Event,
  saved: Audit,
  today: Date,
  reports: [Report],
  changes: [Change] = [],
) -> Plan? {
  match update_model.expected(saved, today, reports) {
    :refused(codes) => {
      expect codes.any(code => code.name == reply.code())
      none
    }
    :sound(plan, names) => {
      if direct_from(plan, saved) is none and not reply.is_done() and reply.code() == "no_room" {
        expect model.may_have_no_room(plan)
        return none
      }

      left = names.filter(name => not changes.has(:drop(DroppedTask { task: name })))
      if reply.is_done() { expect reply.held() == left }
      plan
    }
  }
}

// Looks at an update first, and then enters it.
fn Office.enter_progress(edit self, client: Client) {
  saved = @saved else return
  (today, reports) = @some_update(saved.audit)
  tried = @send(client, trial(8, [], no_search, today, reports))
  reply = @send(client, advance(today, reports, saved.revision))
  plan = expect_update(reply, saved.audit, today, reports) else {
    expect tried.code() == reply.code()
    return
  }

  expect reply.is_done() and tried.held() == reply.held()
  shown = @audited(client, :trial(8), plan)
  expect shown == (direct_from(plan, saved.audit) else shown)
  shown.check_summary(tried.summary(), saved.audit)
  expect reply.goals().map(goal => (goal.0, goal.1)) == tried.goals().map(goal => (goal.0, goal.1))
  @note_save(client, reply, shown)
}

fn Office.act(edit self, action: Action) {
  match action {
    :replace(client) => @replace(client)
    :upload_again(client) => @upload_again(client)
    :upload_backdated(client) => @upload_backdated(client)
    :begin_trial(client) => @begin_trial(client)
    :adopt_trial(client) => @adopt_trial(client)
    :advance(client) => @advance(client)
    :enter_progress(client) => @enter_progress(client)
    :try_update(client) => @begin_trial(client, with_update: true)
    :look(client) => @seen[Int(client)] = @saved?.revision
    :delete(client) => {
      seen = @seen[Int(client)] else return
      reply = @send(client, delete(revision: seen))
      if @is_accepted(reply, seen) { (@saved, @seen[Int(client)]) = (none, none) }
    }
    :lose_power => {
      power_loss()
      start([])
      @restarts += 1
      @trials = [none, none]
    }
  }
}

fn Office.check_saved(self, client: Client) {
  downloaded = @send(client, download())
  saved = @saved else {
    expect downloaded.code() == "missing"
    return
  }

  expect downloaded.revision() == saved.revision
  expect downloaded.plan() == saved.audit.plan
  expect @audited(client, saved_plan, saved.audit.plan) == saved.audit
}

test "whatever two clients do in turn, the server has just what a plain model says" (
  seed: u64,
  actions: Actions,
) {
  set_time_limit(120s)
  with_server(() => {
    var office = Office { rng: random.new(seed) }
    opening: List<Action> = [:replace(:ann), :look(:bo), :begin_trial(:bo)]
    for action in opening + actions {
      office.act(action)
      for client in Client.all { office.check_saved(client) }
    }
  })
}

// These plans are large enough that a search usually beats its first guesses.
test "after any kind of save, the same plan can be uploaded again and costs no more" (seed: u64) {
  set_time_limit(120s)
  with_server(() => {
    var office = Office { rng: random.new(seed), max_tasks: 30 }
    actions: List<Action> = [
      :replace(:ann),
      :begin_trial(:ann),
      :adopt_trial(:ann),
      :advance(:ann),
      :enter_progress(:ann),
      :try_update(:ann),
      :adopt_trial(:ann),
    ]
    for action in actions.first_items(office.rng.between(1, actions.size)) { office.act(action) }
    office.upload_again(:bo)
  })
}

test "after any drops are adopted, the download lacks them and can be uploaded again" (seed: u64) {
  set_time_limit(120s)
  with_server(() => {
    var office = Office { rng: random.new(seed), max_tasks: 15 }
    opening: List<Action> = [:replace(:ann), :enter_progress(:ann)]
    for action in opening { office.act(action) }
    before = send("a", download()).plan()
    picked = some_drops(edit office.rng, before)
    _ = send("a", trial(7, picked.map(change => json.encode(change)), quick))
    adopted = send("a", adopt(7))
    office.note_save(:ann, adopted, office.audited(:ann, saved_plan, model.changed(before, picked)))
    office.check_saved(:bo)
    office.upload_again(:bo)
  })
}

test "however far work has got, no upload sets the date back" (seed: u64) {
  set_time_limit(120s)
  with_server(() => {
    var office = Office { rng: random.new(seed) }
    opening: List<Action> = [:replace(:ann), :look(:bo), :advance(:ann), :advance(:ann)]
    for action in opening { office.act(action) }
    for client in Client.all { office.upload_backdated(client) }
    office.check_saved(:ann)
  })
}
