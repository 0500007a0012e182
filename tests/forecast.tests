// A forecast's verdict, its cycle and its limit.
import deadlines { Scheduler, Tally, Task, max_time }
import sim
import tasks
import ./examples {
  cycle, describe, first_violations, for_ever, late_starter, report, snowplow,
  stopped_between_outcomes, task, verdict,
}

test "two tasks that take turns are safe, with a cycle of two rounds" {
  forecast = for_ever([task(1, 2, 2, 2), task(1, 2, 2, 2)])
  expect verdict(forecast) == "safe" and first_violations(forecast) == ["none", "none"]
  expect cycle(forecast) == "4: [1/1/0 1/1/0] sparing [0, 0]"
}

test "no tasks are safe, with a cycle of one tick" {
  expect verdict(for_ever([])) == "safe"
  expect cycle(for_ever([])) == "1: [] sparing []"
}

test "the snowplow is safe" {
  forecast = snowplow().forecast(max_time)
  expect verdict(forecast) == "safe"
  expect cycle(forecast) == "200: [10/0/0 8/0/0 5/0/0 4/0/0] sparing [1, 1, 2, 3]"
}

test "safe is for exactly these costs, and a lower one can break a promise" {
  var plow = snowplow()
  plow.set_cost(1, 16)
  expect verdict(plow.forecast(max_time)) == "safe"
  plow.set_cost(3, 7)
  expect plow.forecast(max_time).verdict is :broken(first)
    and describe(first.outcome) == "b39 at 985: -+-"
}

test "a forecast is safe if the only violation has been recorded" {
  var plow = Scheduler.new([task(1, 1, 4, 5)])
  expect plow.run_until(1).size == 1 and plow.history(0).is_broken()
  plow.set_cost(0, 2)
  expect verdict(plow.forecast(max_time)) == "safe"
}

test "a task that keeps hitting while it falls behind isn't safe" {
  forecast = for_ever([Task { ..task(1, 1, 2, 3), deadline: 50 }])
  expect verdict(forecast) == "a48 at 144: - against [a47]"
  expect cycle(forecast) == "6: [2/1/1] sparing [0]"
}

test "a task can break its promise and then recover, and asking changes nothing" {
  var plow = Scheduler.new([task(3, 3, 4, 5)])
  _ = plow.run_until(1)
  plow.set_cost(0, 2)
  forecast = plow.forecast(max_time)
  expect verdict(forecast) == "a1 at 6: +-+ against []"
  expect cycle(forecast) == "4: [1/0/0] sparing [0]"
  expect plow.now == 1 and plow.tally(0) == Tally { hits: 0, misses: 1, violations: 1 }
}

test "a forecast goes on past a violation, and doesn't repeat one that's recorded" {
  forecast = stopped_between_outcomes().forecast(max_time)
  expect verdict(forecast) == "c0 at 2: - against [a0 b0]"
  expect first_violations(forecast) == ["none", "b1 at 4: -", "c0 at 2: -", "d0 at 2: -"]
  expect cycle(forecast) == "2: [1/0/0 0/1/1 0/1/1 0/1/1] sparing [0, 0, 0, 0]"
}

test "the widest window hasn't repeated until its oldest outcome has" {
  forecast = for_ever([task(1, 64, 1, 2)])
  expect verdict(forecast) == "a63 at 63: {"-".repeat(64)} against []"
  expect cycle(forecast) == "1: [0/1/1] sparing [0]"
}

test "the fewest misses to spare counts the present moment, even if a hit is already due" {
  var plow = Scheduler.new([task(1, 3, 4, 5)])
  _ = plow.run_until(1)
  plow.set_cost(0, 2)
  expect plow.step(9) is some(:ran(run)) and run.end == 6
  expect cycle(plow.forecast(max_time)) == "4: [1/0/0] sparing [1]"
}

test "a violation is found at the limit, and not past it" {
  expect verdict(late_starter().forecast(1001)) == "unknown"
  expect verdict(late_starter().forecast(1002)) == "b0 at 1002: - against [a500]"
}

test "a limit in the past covers the outcomes that are due, and leaves them to be reported" {
  var plow = stopped_between_outcomes()
  forecast = plow.forecast(0)
  expect verdict(forecast) == "c0 at 2: - against [a0 b0]"
  expect first_violations(forecast) == ["none", "none", "c0 at 2: -", "d0 at 2: -"]
  expect cycle(forecast) == "none"
  expect plow.next_violation(9).map(report) == "c0 at 2: - against [a0 b0]"
}

test "rounds with no outcome are passed over, however many there are" {
  // A round is one tick, and only 1,023 jobs are settled before the clock's last.
  var plow = Scheduler.new([Task { ..task(1, 1, 1, 1 << 50), deadline: max_time }])
  expect verdict(plow.forecast(max_time - 1)) == "unknown"
  expect plow.next_violation(max_time).map(report) == "a1024 at {max_time}: - against [a1023]"
}

test "a round may end at the clock's last tick, and no later" {
  longest = task(1, 1, max_time, max_time)
  expect cycle(for_ever([longest])) == "{max_time}: [1/0/0] sparing [0]"

  late = Task { ..longest, start: each(1, max_time) }
  expect verdict(for_ever([late])) == "safe" and cycle(for_ever([late])) == "none"

  // Once its clock has moved, it isn't light.
  var plow = Scheduler.new([late])
  _ = plow.run_until(1)
  expect verdict(plow.forecast(max_time)) == "unknown"
}

test "a round that's too long for the clock gives no cycle" {
  forecast = for_ever([task(1, 1, 1 << 59, 1), task(1, 1, (1 << 59) - 1, 1)])
  expect verdict(forecast) == "safe" and cycle(forecast) == "none"
}

test "a round that's too long for the clock leaves a load unknown once it isn't light" {
  var plow = Scheduler.new([task(1, 1, 1 << 59, 1), task(1, 1, (1 << 59) - 1, 1)])
  _ = plow.run_until(1)
  forecast = plow.forecast(max_time)
  expect verdict(forecast) == "unknown" and cycle(forecast) == "none"
  expect first_violations(forecast) == ["none", "none"]
}

test "a violation is still found when the round is too long" {
  forecast = for_ever([task(1, 2, 1 << 59, max_time), task(1, 1, (1 << 59) - 1, 1)])
  expect verdict(forecast) == "a1 at {1 << 59}: -- against [b1]" and cycle(forecast) == "none"
}

test "an argument that's out of range panics" {
  sim.allow_panics(8)
  plow = snowplow()
  for limit in [-1, max_time + 1] {
    expect tasks.isolated(() => plow.forecast(limit)) fails tasks.StopReport { .. }
    expect tasks.isolated(() => plow.headroom(0, 1, limit)) fails tasks.StopReport { .. }
  }

  for (id, ceiling) in [(0, 0), (0, max_time + 1), (-1, 1), (4, 1)] {
    expect tasks.isolated(() => plow.headroom(id, ceiling, 0)) fails tasks.StopReport { .. }
  }
}
