// What the worked examples share: a few schedulers, and short texts for their answers. The tasks
// are a, b, c and so on, and b1 is b's job number 1.
import deadlines {
  Event, Forecast, Headroom, Job, Outcome, Promise, Scheduler, Task, Time, Violation, max_time,
}

const letters = "abcdef"

pub fn task(hits: Int, window: Int, period: Int, cost: Int) -> Task {
  Task.new(Promise { hits, window }, period, cost)
}

// The blade, the radar, the spreader and the position report, as in README.md.
pub const snowplow_tasks = [
  task(4, 5, 20, 6),
  task(2, 3, 25, 4),
  task(3, 5, 40, 8),
  task(1, 4, 50, 8),
]

pub fn snowplow() -> Scheduler { Scheduler.new(snowplow_tasks) }

// At time 2, a0 finishes and the other three tasks each break a promise. Only d0 hasn't competed.
pub fn crowded_moment() -> List<Task> {
  [task(1, 1, 2, 2), task(1, 1, 2, 1), task(1, 1, 2, 1), Task { ..task(1, 1, 2, 3), start: 2 }]
}

// This has stopped after the first of those violations.
pub fn stopped_between_outcomes() -> Scheduler {
  var plow = Scheduler.new(crowded_moment())
  expect plow.next_violation(9).map(report) == "b0 at 2: - against [a0 c0]"
  plow
}

pub fn late_starter() -> Scheduler {
  Scheduler.new([task(1, 1, 2, 2), Task { ..task(1, 1, 2, 1), start: 1000 }])
}

pub fn events(edit plow: Scheduler, until: Time) -> List<Event> {
  var all = List<Event>()
  while plow.step(until) is some(event) { all.push(event) }
  all
}

// Who has the processor in each tick: a for the first task, b for the second, or a dot for nobody.
// The clock is also stopped at each of `stops` on the way.
pub fn timeline(tasks: [Task], until: Time, stops: [Time] = []) -> Text {
  var plow = Scheduler.new(tasks), ticks = List.filled(until, u8('.'))
  for stop in stops + [until] {
    for event in events(edit plow, stop) {
      if event is :ran(run) { ticks[run.start..run.end].fill(letters[run.job.task]) }
    }
  }

  ticks.utf8_lossy()
}

// Each outcome, as its task's letter, + for a hit or - for a miss, and its time.
pub fn outcomes(tasks: [Task], until: Time) -> Text {
  var plow = Scheduler.new(tasks), words = List<Text>()
  for event in events(edit plow, until) {
    :settled(outcome) = event else continue
    mark = if outcome.is_hit() { "+" } else { "-" }
    words.push("{Char(letters[outcome.job.task])}{mark}{outcome.time}")
  }

  words.join(" ")
}

fn label(job: Job) -> Text { "{Char(letters[job.task])}{job.number}" }

pub fn describe(outcome: Outcome) -> Text {
  "{label(outcome.job)} at {outcome.time}: {outcome.history}"
}

// A violation's job, its time, the window of outcomes and the competing jobs.
pub fn report(violation: Violation) -> Text {
  "{describe(violation.outcome)} against [{violation.competing.map(label).join(" ")}]"
}

pub fn reports(tasks: [Task], until: Time) -> List<Text> {
  var plow = Scheduler.new(tasks)
  plow.run_until(until).map(report)
}

pub fn broken_jobs(violations: [Violation]) -> Text {
  violations.map(violation => "{label(violation.outcome.job)}@{violation.outcome.time}").join(" ")
}

pub fn verdict(forecast: Forecast) -> Text {
  match forecast.verdict {
    :broken(violation) => report(violation)
    :safe => "safe"
    :unknown => "unknown"
  }
}

pub fn first_violations(forecast: Forecast) -> List<Text> {
  forecast.first_violations.map(first => first.map(describe) else "none")
}

// The cycle's length, each task's hits/misses/violations in it, and its fewest misses to spare.
pub fn cycle(forecast: Forecast) -> Text {
  found = forecast.cycle else return "none"
  counts = found.tallies.map(tally => "{tally.hits}/{tally.misses}/{tally.violations}")
  "{found.ticks}: [{counts.join(" ")}] sparing {found.fewest_spare}"
}

pub fn room(headroom: Headroom) -> Text {
  cost = headroom.cost.map(greatest => "{greatest}") else "none"
  match headroom.stopped_by {
    :ceiling => "{cost}, by the ceiling"
    :broken(next, violation) => "{cost}, as {next} breaks {report(violation)}"
    :unknown(next) => "{cost}, as {next} is unknown"
  }
}

pub fn for_ever(declared: [Task]) -> Forecast { Scheduler.new(declared).forecast(max_time) }
