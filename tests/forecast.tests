// Worked examples of forecasts. The tasks are a, b, c and d, and b1 is b's job number 1.
import deadlines { Forecast, Job, Outcome, Promise, Scheduler, Task, Violation }

fn task(hits: Int, window: Int, period: Int, cost: Int) -> Task {
  Task.new(Promise { hits, window }, period, cost)
}

fn label(job: Job) -> Text { "{Char("abcd"[job.task])}{job.number}" }

fn describe(outcome: Outcome) -> Text {
  "{label(outcome.job)} at {outcome.time}: {outcome.history}"
}

fn report(violation: Violation) -> Text {
  "{describe(violation.outcome)} against [{violation.competing.map(label).join(" ")}]"
}

fn verdict(forecast: Forecast) -> Text {
  match forecast.verdict {
    :broken(violation) => report(violation)
    :safe => "safe"
    :unknown => "unknown"
  }
}

fn first_violations(forecast: Forecast) -> List<Text> {
  forecast.first_violations.map(first => first.map(describe) else "none")
}

// b0 and c0 are both due to be dropped at time 2. This has stopped after the first of them.
fn stopped_between_outcomes() -> Scheduler {
  var plow = Scheduler.new([task(1, 1, 2, 2), task(1, 1, 2, 1), task(1, 1, 2, 1)])
  expect plow.next_violation(9).map(report) == "b0 at 2: - against [a0 c0]"
  plow
}

test "a limit in the past covers the outcomes that are due, and leaves them to be reported" {
  var plow = stopped_between_outcomes()
  forecast = plow.forecast(0)
  expect verdict(forecast) == "c0 at 2: - against [a0 b0]"
  expect first_violations(forecast) == ["none", "none", "c0 at 2: -"]
  expect plow.next_violation(9).map(report) == "c0 at 2: - against [a0 b0]"
}

test "a forecast goes on past a violation, and doesn't repeat one that's recorded" {
  forecast = stopped_between_outcomes().forecast(100)
  expect verdict(forecast) == "c0 at 2: - against [a0 b0]"
  expect first_violations(forecast) == ["none", "b1 at 4: -", "c0 at 2: -"]
}

fn late_starter() -> Scheduler {
  Scheduler.new([task(1, 1, 2, 2), Task { ..task(1, 1, 2, 1), start: 1000 }])
}

test "a violation is found at the limit, and not past it" {
  expect verdict(late_starter().forecast(1001)) == "unknown"
  expect verdict(late_starter().forecast(1002)) == "b0 at 1002: - against [a500]"
}
