import json
import random { Rng }
import ./audit { Audit, audit_of, direct_from }
import ./changes { Change }
import ./draft { Draft }
import ./links
import ./model
import ./plan { Crew, Extra, Plan, Program, Span, Task, Weekday }
import ./random_plans { days_after, some_changes, some_drops, some_plan }
import ./refusal { Refusal }
import ./samples { crane_week, drafted, march, milestone, survey }
import ./views

fn audit(plan: Plan, found: Scenario, baseline: Scenario? = none, direct: Scenario? = none) {
  checker = Audit { ..audit_of(found), plan }
  checker.check_schedule()
  checker.check_summary(views.summary(found))
  if baseline is some(saved) {
    checker.check_summary(views.comparison(found, saved, direct), audit_of(saved))
  }

  for task in plan.tasks {
    checker.check_explanation(task.name, links.explanation(found, task.name))
  }
}

// Searches, and checks each schedule on the way.
fn audited_search(plan: Plan, baseline: Scenario? = none, to_try: [Change] = []) -> Scenario {
  var planner = match baseline {
    some(saved) => Draft.for_trial(saved, saved.plan, to_try, 0).schedule_or_give_up()
    none => Draft(Frozen.of(plan)).schedule_or_give_up()
  }

  audit(plan, planner.best, baseline, planner.direct)
  while planner.rounds() < 20 {
    next = planner.search_further(20)
    if next.step > planner.step {
      expect views.summary(next.best).cost < views.summary(planner.best).cost
      audit(plan, next.best, baseline, next.direct)
    }

    planner = next
  }

  planner.best
}

// Takes a generated plan through its upload, an advance and a trial. Returns the trial's refusal.
fn upload_advance_and_try(seed: u64) -> refusal.Code? {
  var rng = random.new(seed)
  plan = some_plan(edit rng)
  uploaded = audited_search(plan)
  rows = views.task_dates(uploaded)

  today = days_after(plan.today, rng.below(if rng.chance(0.1) { 200 } else { 15 }))
  later = uploaded.advanced(today)
  expect later.plan.value == model.advanced(plan, rows, today)
  expect views.task_dates(later) == rows
  audit(later.plan, later)

  picked = some_changes(edit rng, later.plan)
  if model.bad_change(later.plan, picked) is some(code) {
    expect changes.apply(later.plan, picked) fails Refusal { code, .. }
    return code
  }

  changed = model.changed(later.plan, picked)
  expect changes.apply(later.plan, picked) == changed
  if model.changed_fault(changed) is some(code) {
    expect Draft.for_trial(later, later.plan, picked, 0) fails Refusal { code, .. }
    return code
  }

  made_up = model.made_up(changed) else panic("it has no fault")
  tried = audited_search(made_up, later, picked) catch Refusal(refused) {
    expect refused.code == :no_room and model.may_have_no_room(changed)
    return refused.code
  }

  expect tried.plan.value == made_up
  audit_of(tried).check_past(audit_of(later))

  none
}

test "every schedule, summary and explanation holds up, through an upload and a later trial" (
  seed: u64,
) {
  _ = upload_advance_and_try(seed)
}

test "most generated trials are accepted, and the rest meet each kind of refusal" {
  set_time_limit(120s)
  outcomes = List.filled_by(200, seed => upload_advance_and_try(u64(seed)))
  expect outcomes.count(outcome => outcome is none) >= 100
  expect outcomes.has(:started) and outcomes.has(:bad_plan) and outcomes.has(:no_room)
  expect outcomes.has(:bad_call) and outcomes.has(:missing)
}

// A generated plan that has been searched for a while, and is often some days in.
fn some_saved(edit rng: Rng) -> Scenario {
  var planner = Draft(Frozen.of(some_plan(edit rng))).schedule_or_give_up()
  last_round = rng.below(20)
  while planner.rounds() < last_round { planner = planner.search_further(last_round) }
  planner.best.advanced(days_after(planner.best.plan.today, max(rng.between(-10, 20), 0)))
}

test "a trial begins with the changed plan in the saved order, whatever its seed" (
  seed: u64,
  trial_seed: u64,
) {
  var rng = random.new(seed)
  saved = some_saved(edit rng)
  picked = some_changes(edit rng, saved.plan)
  if model.bad_change(saved.plan, picked) is not none { return }
  changed = model.made_up(model.changed(saved.plan, picked)) else return
  if model.fault(changed) is not none { return }
  expected = direct_from(changed, audit_of(saved)) else return
  expect views.task_dates(
    Draft.for_trial(saved, saved.plan, picked, trial_seed).schedule_or_give_up().best
  ) == expected.dates
}

test "however many tasks are dropped, the rest wait for each other just as they did" (seed: u64) {
  var rng = random.new(seed)
  saved = some_saved(edit rng)
  picked = some_drops(edit rng, saved.plan)
  tried = audited_search(model.changed(saved.plan, picked), saved, picked).plan
  expect tried.tasks.size == saved.plan.tasks.size - picked.size

  names = Set.of(tried.tasks.map(task => task.name))
  for task in tried.tasks {
    before = model.all_before(saved.plan, model.task_named(saved.plan, task.name))
    expect model.all_before(tried, task) == before.intersection(names)
  }

  expect upload(tried) is none
}

test "a trial with no changes begins with every task where it was" (seed: u64) {
  var rng = random.new(seed)
  saved = some_saved(edit rng)
  expect views.task_dates(Draft.for_trial(saved, saved.plan, [], seed).schedule_or_give_up().best)
    == views.task_dates(saved)
}

test "of tasks that started together, the first listed gets the crew, whatever waits for what" {
  var tasks: List<Task> = [survey("a", "p", 1), survey("b", "p", 1), survey("c", "p", 1)]
  tasks[each(0..3)].after = ["go"]
  tasks.insert(each(0..4), milestone("go", "p", []))
  tasks.insert(0, milestone("end", "p", [each("a", "b", "c")]))
  crews = [Crew { name: "surveyors", count: 3 }]
  saved = drafted(Plan { today: march(1), crews, programs: [Program { name: "p" }], tasks })
  fewer = json.decode<Change>(`{"kind": "crews", "crew": "surveyors", "count": -2}`)
  dates =
    views.task_dates(Draft.for_trial(saved, saved.plan, [fewer], 0).schedule_or_give_up().best)
  expect dates.filter(row => not row.work.is_empty()).map(row => row.start)
    == [march(1), march(2), march(3)]
}

// Uploads a plan, and expects just the refusal that the model gives, which it returns.
fn upload(plan: Plan) -> refusal.Code? {
  _ = audited_search(plan) catch Refusal(refused) {
    expect refused.code == model.fault(plan)
    return refused.code
  }

  expect model.fault(plan) is none
  none
}

test "an upload's started work is scheduled around if it's sound, and refused if not" (seed: u64) {
  var rng = random.new(seed)
  var plan = some_plan(edit rng, max_tasks: 10)
  today = plan.today
  for edit task in plan.tasks {
    if not rng.chance(if task.after.is_empty() { 0.5 } else { 0.05 }) { continue }
    from = days_after(today, rng.between(-11, 1))
    task.started = from
    if task.days > 0 and rng.chance(0.2) {
      task.work = [Span { from, through: days_after(from, task.days - 1) }]
    }
  }

  _ = upload(plan)
}

// A plan whose work went as scheduled. Some tasks list that by the day, and some don't list it.
fn some_sound_progress(edit rng: Rng) -> Plan {
  fresh = some_plan(edit rng, max_tasks: 20)
  rows = views.task_dates(drafted(fresh))
  var plan = model.advanced(fresh, rows, days_after(fresh.today, rng.below(30)))
  for edit task in plan.tasks {
    days = model.days_of(task.work else continue)
    match rng.below(3) {
      0 => task.work = none
      1 => task.work = days.map(date => Span { from: date, through: date })
      else => {}
    }
  }

  plan
}

test "an upload whose work went as scheduled is always accepted" (seed: u64) {
  var rng = random.new(seed)
  expect upload(some_sound_progress(edit rng)) is none
}

// Sound progress with one small edit, which may or may not spoil it.
fn some_doubtful_progress(seed: u64) -> Plan {
  var rng = random.new(seed)
  var plan = some_sound_progress(edit rng)
  name = rng.choice(plan.tasks.filter(task => task.started is not none))?.name else return plan
  edit task = plan.tasks.first_where(each => each.name == name) else panic("it came from the plan")
  nearby = days_after(task.started else panic("it has started"), rng.between(-2, 2))
  match rng.below(7) {
    0 => task.started = nearby
    1 => (task.started, task.work) = (nearby, none)
    2 => task.started = none
    3 => task.permit = nearby
    4 => if edit task.work is some(spans) { rng.shuffle(edit spans) }
    else => for edit crew in plan.crews {
      crew.extra.push(Extra {
        count: -rng.between(1, 3),
        from: nearby,
        through: days_after(nearby, 1),
      })
    }
  }

  plan
}

test "a slip in an upload's started work is refused, and a harmless edit isn't" (seed: u64) {
  _ = upload(some_doubtful_progress(seed))
}

test "generated slips meet each verdict" {
  verdicts = List.filled_by(100, seed => upload(some_doubtful_progress(u64(seed))))
  for verdict in [none, some(refusal.Code.bad_plan), some(:started)] {
    expect verdicts.count(each => each == verdict) >= 5
  }
}

// Tasks that never compete, so that no improvement cuts a slice short. They may be few or many,
// short or long, and their last crew may work few days or arrive years from now.
fn some_heavy_plan(edit rng: Rng) -> Plan {
  today = march(1)
  arrival = days_after(today, rng.below(3_000))
  crews = List.filled_by(rng.between(1, 8), i => Crew {
    name: "c{i}",
    count: 0,
    weekdays: rng.sample(Weekday.all[1..], rng.between(0, 6)) + [Weekday.mon],
    extra: [Extra { count: 1_000, from: if rng.chance(0.2) { arrival } else { today } }],
  })

  days = 1 << rng.below(10)
  tasks = List.filled_by(1 << rng.below(8), i => {
    var task = Task { name: "t{i}", program: "p", days }
    for crew in crews { task.crews[crew.name] = 1 }
    task
  })

  Plan { today, crews, programs: [Program { name: "p" }], tasks }
}

// A search can only stop, or see that its time is up, between slices.
test "whatever a plan's shape, a slice is one round or a little work" (seed: u64) {
  set_time_limit(120s)
  var rng = random.new(seed)
  plan = some_heavy_plan(edit rng)
  sliced = Draft(Frozen.of(plan)).schedule_or_give_up().search_further(1_000)

  // Each round has to look at the calendar for every day on which a task waits or works.
  days_per_round = sliced.best.schedule.bookings.sum(booking => booking.end)
  expect sliced.rounds() >= 1 and (sliced.rounds() - 1) * days_per_round <= 1_000_000
}

test "work that needs a hired crew gets it in time, even if other work is longer and matters more" {
  expect upload(crane_week()) is none
}

// A plan that's known to have a schedule, and little else: tasks are booked in a random order, and
// then each kind of crew leaves for good after its last day of work.
fn some_tight_plan(seed: u64, max_tasks: Int) -> Plan {
  var rng = random.new(seed)
  var plan = some_plan(edit rng, max_tasks)

  // With a program for each task, the priorities put them in any order.
  var shuffled = Plan { ..plan, programs: [] }
  for edit task in shuffled.tasks {
    task.program = task.name
    shuffled.programs.push(Program { name: task.name, priority: 1 << rng.below(10) })
  }

  dates = views.task_dates(drafted(shuffled))
  for edit crew in plan.crews {
    var last = plan.today
    for id, task in shuffled.tasks {
      if task.crews.has(crew.name) and dates[id].work.last() is some(span) {
        last = max(last, span.through)
      }
    }

    crew.extra.push(Extra { count: -1_000, from: days_after(last, 1) })
  }

  Audit { plan, dates }.check_schedule()
  plan
}

test "a small plan that has a schedule is accepted, however soon its crews leave" (seed: u64) {
  expect upload(some_tight_plan(seed, max_tasks: 8)) is none
}

// Whether there's a schedule at all is a hard problem, so this can't be promised of every seed.
test "larger plans whose crews leave as soon as they can are accepted too" {
  set_time_limit(120s)
  refused = List.filled_by(100, seed => u64(seed)).filter(seed => {
    _ = drafted(some_tight_plan(seed, max_tasks: 40)) catch Refusal(_) { return true }
    false
  })

  expect refused == []
}

test "a refusal names the task that can't fit, and not one that another order would suit" {
  var hopeless = crane_week()
  hopeless.tasks.push(Task { ..hopeless.tasks[2], name: "long-lift", days: 6, after: [] })
  expect drafted(hopeless) fails Refusal {
    code: :no_room,
    message: "found no room for long-lift within 30 years of 2027-03-01",
  }
}

test "tasks that each fit, but not together, are refused" {
  var crowded = crane_week()
  crowded.tasks.push(Task { ..crowded.tasks[2], name: "second-lift" })
  expect drafted(crowded) fails Refusal { code: :no_room, .. }
  crowded.tasks[3].days = 2
  expect upload(crowded) is none
}
