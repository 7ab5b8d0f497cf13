// Puts an explanation into a client's terms: names, dates and a sentence for each link.
import format { Flat }
import json { Json }
import time { Date }
import ./explain { Shortage, Step }
import ./plan { Name, Span }
import ./refusal { Refusal, refuse }
import ./scenario { Scenario }

// `date` is the day after the prerequisite's last.
pub data Prerequisite { prerequisite: Name, date: Date }
pub data CalendarGap { crew: Name, needed: Int, days: List<Span> }

pub data CrewShortage {
  crew: Name,
  date: Date,
  needed: Int,
  on_duty: Int,
  in_use: Int,
  holders: List<Name>,
  next: Name,
}

pub type Reason =
  | prerequisite(Prerequisite)
  | calendar_gap(CalendarGap)
  | crew_shortage(CrewShortage)

pub Reason is Json { tag = :member("kind") }

pub data Link { task: Name, reason: Flat<Reason>, text: Text }

// Where the chain of links ends.
pub type OriginKind = permit | today | started
pub data Origin { task: Name, kind: OriginKind, date: Date }

pub data Explanation is Json { task: Name, start: Date, links: List<Link>, origin: Origin }

pub fn explanation(scenario: Scenario, task: Name) -> Explanation fails Refusal {
  id = scenario.plan.tasks.find_where(each => each.name == task)
    else refuse(:missing, "there's no task named {task}")
  start = scenario.date(scenario.schedule.bookings[id].start)
  var links = List<Link>()
  for step in explain.trace_back(scenario.schedule, id) {
    name = scenario.plan.tasks[step.task].name
    date = scenario.date(step.released)
    for gap in gaps_by_crew(scenario, step) { links.push(link(name, :calendar_gap(gap))) }

    kind: OriginKind = match step.cause {
      :prerequisite(before) => {
        prerequisite = scenario.plan.tasks[before].name
        links.push(link(name, :prerequisite(Prerequisite { prerequisite, date })))
        continue
      }
      :shortage(shortage) => {
        links.push(link(name, :crew_shortage(named_shortage(scenario, shortage))))
        continue
      }
      :permit => :permit
      :today => :today
      :started => :started
    }

    return Explanation { task, start, links, origin: Origin { task: name, kind, date } }
  }

  panic("a trace ends at a cause that isn't a task")
}

fn gaps_by_crew(scenario: Scenario, step: Step) -> List<CalendarGap> {
  scenario.schedule.problem.tasks[step.task].needs.filter_map(need => {
    days = step.gaps.filter(gap => gap.need == need).map(gap => gap.day)
    if days.is_empty() { return none }
    crew = scenario.plan.crews[need.crew].name
    CalendarGap { crew, needed: need.count, days: scenario.spans(days) }
  })
}

fn named_shortage(scenario: Scenario, shortage: Shortage) -> CrewShortage {
  Shortage { day, need, in_use, holders, next } = shortage
  CrewShortage {
    crew: scenario.plan.crews[need.crew].name,
    date: scenario.date(day),
    needed: need.count,
    on_duty: scenario.schedule.problem.on_duty[need.crew][day],
    in_use,
    holders: holders.map(holder => scenario.plan.tasks[holder].name),
    next: scenario.plan.tasks[next].name,
  }
}

fn link(task: Name, take reason: Reason) -> Link {
  text = match reason {
    :prerequisite(wait) => "{task} waited for {wait.prerequisite} until {wait.date}."
    :calendar_gap(gap) => {
      days = gap.days.sum(span => time.days_between(span.from, span.through) + 1)
      "{task} lost {days.with_noun("day", "days")} to the calendar for {gap.crew}."
    }
    :crew_shortage(short) => "{task} needed {short.needed} of the {short.on_duty} {short.crew} on "
      + "{short.date}, but {short.holders.join(" and ")} had {short.in_use}."
  }

  Link { task, reason: Flat(reason), text }
}
