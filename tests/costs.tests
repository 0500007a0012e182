// Which jobs get a new cost.
import deadlines { Scheduler, Tally, Task, Time }
import ./examples { broken_jobs, describe, snowplow, stopped_between_outcomes, task }

test "a new cost applies from the next job, and can make it hopeless" {
  var plow = Scheduler.new([task(1, 1, 4, 2)])
  expect plow.run_until(1).is_empty()
  plow.set_cost(0, 5)
  expect plow.run_until(7).map(violation => violation.outcome.time) == [4]
  plow.set_cost(0, 4)
  expect plow.run_until(12).is_empty()
  expect plow.tally(0) == Tally { hits: 2, misses: 1, violations: 1 }
}

test "a new cost reaches a job that was released earlier, and is still queued" {
  var plow = Scheduler.new([Task { ..task(1, 1, 2, 4), deadline: 8 }])
  expect plow.run_until(3).is_empty()
  plow.set_cost(0, 7)
  expect broken_jobs(plow.run_until(4)) == "a1@4"
}

// The snowplow's radar is too long from time 1000, until the clock has been run to `end`.
fn radar_burst(end: Time) -> List<Text> {
  var plow = snowplow(), violations = plow.run_until(1000)
  plow.set_cost(1, 26)
  violations += plow.run_until(end)
  plow.set_cost(1, 4)
  violations += plow.run_until(2000)
  expect plow.tally(1).misses == if end < 1025 { 1 } else { 2 }
  violations.map(violation => describe(violation.outcome))
}

test "running to a time drops a too-long job that's released just then" {
  expect radar_burst(1024).is_empty()
  expect radar_burst(1025) == ["b41 at 1025: +--", "b42 at 1054: --+"]
}

test "a job that isn't too long outlasts its release, and gets a new cost" {
  var plow = snowplow()
  expect plow.run_until(1000).is_empty()
  plow.set_cost(1, 25)
  expect plow.run_until(1025).is_empty()
  plow.set_cost(1, 4)
  expect plow.run_until(2000).is_empty()
  expect plow.tally(1) == Tally { hits: 79, misses: 1, violations: 0 }
}

test "between outcomes, a lower cost saves a job that hasn't competed" {
  var plow = stopped_between_outcomes()
  plow.set_cost(3, 2)
  expect broken_jobs(plow.run_until(2)) == "c0@2"
}

test "between outcomes, a higher cost can drop an earlier task's next job" {
  var plow = stopped_between_outcomes()
  plow.set_cost(0, 3)
  expect broken_jobs(plow.run_until(2)) == "a1@2 c0@2 d0@2"
}
