// Puts an explanation into a client's terms: names, dates and a sentence for each link.
import format { Flat }
import json { Json }
import time { Date }
import ./calendar { on_duty }
import ./dates { count_days }
import ./explain { Shortage, Step, is_real_step }
import ./meaning
import ./plan { Name, Plan, Span, covers, needed }
import ./problem { Need, TaskId }
import ./promises { in_use_by }
import ./refusal { Refusal, refuse }
import ./scenario { Scenario }

// `date` is the day after the prerequisite's last.
pub data Prerequisite { prerequisite: Name, date: Date }
pub data CalendarGap { crew: Name, needed: Int, days: List<Span> }

pub data CrewShortage {
  crew: Name,
  date: Date,
  needed: Int,
  on_duty: Int,
  in_use: Int,
  holders: List<Name>,
  next: Name,
}

pub type Reason =
  | prerequisite(Prerequisite)
  | calendar_gap(CalendarGap)
  | crew_shortage(CrewShortage)

pub Reason is Json { tag = :member("kind") }

pub data Link { task: Name, reason: Flat<Reason>, text: Text }

// Where the chain of links ends.
pub type OriginKind = permit | today | started
pub data Origin { task: Name, kind: OriginKind, date: Date }

pub data Explanation is Json { task: Name, start: Date, links: List<Link>, origin: Origin }

// These say when a link is true of the task at position `id`, in the plan's names and dates.
spec fn is_real_link(scenario: Scenario, link: Link) -> Bool {
  any id, task in scenario.plan.tasks {
    task.name == link.task and is_real_reason(scenario, id, link.reason.value)
  }
}

spec fn is_real_reason(scenario: Scenario, id: Int, reason: Reason) -> Bool {
  match reason {
    :prerequisite(wait) => is_real_prerequisite(scenario, id, wait)
    :calendar_gap(gap) => is_real_gap(scenario, id, gap)
    :crew_shortage(short) => is_real_shortage(scenario, id, short)
  }
}

spec fn is_real_prerequisite(scenario: Scenario, id: Int, wait: Prerequisite) -> Bool {
  task = scenario.plan.tasks.get(id) else return false
  task.after.has(wait.prerequisite) and any before, earlier in scenario.plan.tasks {
    earlier.name == wait.prerequisite and scenario.end(before) == wait.date.day_number()
  }
}

spec fn is_real_gap(scenario: Scenario, id: Int, gap: CalendarGap) -> Bool {
  task = scenario.plan.tasks.get(id) else return false
  needed(task, gap.crew) == gap.needed
    and not gap.days.is_empty()
    and any crew in scenario.plan.crews {
      crew.name == gap.crew and every day: Int {
        if covers(gap.days, day) { on_duty(crew, day) < gap.needed and day < scenario.end(id) }
      }
    }
}

spec fn is_real_shortage(scenario: Scenario, id: Int, short: CrewShortage) -> Bool {
  task = scenario.plan.tasks.get(id) else return false
  day = short.date.day_number()
  needed(task, short.crew) == short.needed
    and day < scenario.start(id)
    and scenario.plan.crews.any(
      crew => crew.name == short.crew and on_duty(crew, day) == short.on_duty
    )
    and short.in_use == promises.in_use(scenario, short.crew, day)
    and short.needed <= short.on_duty < short.in_use + short.needed
    and short.holders.has(short.next)
    and short.holders.all(holder => scenario.plan.tasks.any(each => each.name == holder))
    and every other, each in scenario.plan.tasks {
      short.holders.has(each.name) == (in_use_by(scenario, other, short.crew, day) > 0)
    }
}

spec fn is_real_origin(plan: Plan, origin: Origin) -> Bool {
  any task in plan.tasks {
    task.name == origin.task and match origin.kind {
      :permit => task.permit == origin.date
      :today => plan.today == origin.date
      :started => task.started == origin.date
    }
  }
}

pub fn explanation(scenario: Scenario, task: Name) -> Explanation fails Refusal {
  claim fails == not scenario.plan.tasks.any(each => each.name == task)

  // **Explanations.** Every link names a real prerequisite, calendar gap or crew shortage.
  claim if succeeds {
    every each in result.links { is_real_link(scenario, each) }
  }

  claim if succeeds { is_real_origin(scenario.plan, result.origin) }

  // Real links about some other task would be no answer.
  claim before explain.trace_back(_, from) { scenario.plan.tasks.get(from)?.name == task }
  claim if succeeds {
    result.task == task and any id, each in scenario.plan.tasks {
      each.name == task and result.start.day_number() == scenario.start(id)
    }
  }

  id = scenario.plan.tasks.find_where(each => each.name == task)
    else refuse(:missing, "there's no task named {task}")
  start = scenario.date(scenario.schedule.bookings[id].start)
  var links = List<Link>()
  for step in explain.trace_back(scenario.schedule, id) {
    links.append(links_of(scenario, step))
    if origin_of(scenario, step) is some(origin) {
      return Explanation { task, start, links, origin }
    }
  }

  panic("a trace ends at a cause that isn't a task")
}

fn links_of(scenario: Scenario, step: Step) -> List<Link> {
  proved require is_real_step(scenario.schedule, step)
  claim every each in result { is_real_link(scenario, each) }

  name = scenario.plan.tasks[step.task].name
  var links = List<Link>()
  for need in scenario.schedule.problem.tasks[step.task].needs {
    if named_gap(scenario, step, need) is some(gap) { links.push(link(name, :calendar_gap(gap))) }
  }

  match step.cause {
    :prerequisite(before) => {
      prerequisite = scenario.plan.tasks[before].name
      wait = Prerequisite { prerequisite, date: scenario.date(step.released) }
      prove is_real_prerequisite(scenario, step.task, wait)
      links.push(link(name, :prerequisite(wait)))
    }
    :shortage(shortage) => {
      short = named_shortage(scenario, proof_only(step.task), shortage)
      links.push(link(name, :crew_shortage(short)))
    }
    :permit | :today | :started => {}
  }

  links
}

// Returns none if the chain goes on from this step.
fn origin_of(scenario: Scenario, step: Step) -> Origin? {
  proved require is_real_step(scenario.schedule, step)
  claim if result is some(origin) { is_real_origin(scenario.plan, origin) }

  kind: OriginKind = match step.cause {
    :prerequisite(_) | :shortage(_) => return none
    :permit => :permit
    :today => :today
    :started => :started
  }

  Origin { task: scenario.plan.tasks[step.task].name, kind, date: scenario.date(step.released) }
}

// The step's gaps that are put down to this need, or none if there aren't any.
fn named_gap(scenario: Scenario, step: Step, need: Need) -> CalendarGap? {
  proved require is_real_step(scenario.schedule, step)
  claim if result is some(gap) { is_real_gap(scenario, step.task, gap) }

  days = step.gaps.filter(gap => gap.need == need).map(gap => gap.day)
  if days.is_empty() { return none }
  crew = scenario.plan.crews[need.crew]
  spans = scenario.spans(days)
  proof promises.need_by_name(scenario, step.task, need)
  prove every day: Int {
    if covers(spans, day) {
      on_duty(crew, day) < need.count and day < scenario.end(step.task)
    }
  } by {
    meaning.lists_by_date(spans, days, scenario.first, day)
  }

  CalendarGap { crew: crew.name, needed: need.count, days: spans }
}

fn named_shortage(scenario: Scenario, id: ProofOnly<TaskId>, shortage: Shortage) -> CrewShortage {
  proved require id < scenario.plan.tasks.size
    and shortage.day < scenario.schedule.bookings[id].start
  proved require explain.is_real_shortage(scenario.schedule, id, shortage)
  claim is_real_shortage(scenario, id, result)

  Shortage { day, need, in_use, holders, next } = shortage
  proof promises.need_by_name(scenario, id, need)
  proof promises.in_use_by_number(scenario, need.crew, scenario.first.day_number() + day)
  names = holders.map(holder => scenario.plan.tasks[holder].name)
  prove every other, each in scenario.plan.tasks { names.has(each.name) == holders.has(other) }
  CrewShortage {
    crew: scenario.plan.crews[need.crew].name,
    date: scenario.date(day),
    needed: need.count,
    on_duty: scenario.schedule.problem.on_duty[need.crew][day],
    in_use,
    holders: names,
    next: scenario.plan.tasks[next].name,
  }
}

fn link(task: Name, take reason: Reason) -> Link {
  text = match reason {
    :prerequisite(wait) => "{task} waited for {wait.prerequisite} until {wait.date}."
    :calendar_gap(gap) => {
      days = count_days(gap.days)
      "{task} lost {days.with_noun("day", "days")} to the calendar for {gap.crew}."
    }
    :crew_shortage(short) => "{task} needed {short.needed} of the {short.on_duty} {short.crew} on "
      + "{short.date}, but {short.holders.join(" and ")} had {short.in_use}."
  }

  Link { task, reason: Flat(reason), text }
}
