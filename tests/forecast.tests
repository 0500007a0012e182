// Worked examples of forecasts and headroom.
import deadlines { Scheduler, Tally, Task, max_time }
import sim
import tasks
import ./examples {
  cycle, describe, first_violations, for_ever, late_starter, report, room, snowplow, snowplow_tasks,
  stopped_between_outcomes, task, verdict,
}

test "two tasks that take turns are safe, with a cycle of two rounds" {
  forecast = for_ever([task(1, 2, 2, 2), task(1, 2, 2, 2)])
  expect verdict(forecast) == "safe" and first_violations(forecast) == ["none", "none"]
  expect cycle(forecast) == "4: [1/1/0 1/1/0] sparing [0, 0]"
}

test "no tasks are safe, with a cycle of one tick" {
  expect verdict(for_ever([])) == "safe"
  expect cycle(for_ever([])) == "1: [] sparing []"
}

test "the snowplow is safe" {
  forecast = snowplow().forecast(max_time)
  expect verdict(forecast) == "safe"
  expect cycle(forecast) == "200: [10/0/0 8/0/0 5/0/0 4/0/0] sparing [1, 1, 2, 3]"
}

test "a task can break its promise and then recover, and asking changes nothing" {
  var plow = Scheduler.new([task(3, 3, 4, 5)])
  _ = plow.run_until(1)
  plow.set_cost(0, 2)
  forecast = plow.forecast(max_time)
  expect verdict(forecast) == "a1 at 6: +-+ against []"
  expect cycle(forecast) == "4: [1/0/0] sparing [0]"
  expect plow.now == 1 and plow.tally(0) == Tally { hits: 0, misses: 1, violations: 1 }
}

test "the fewest misses to spare counts the present moment, even if a hit is already due" {
  var plow = Scheduler.new([task(1, 3, 4, 5)])
  _ = plow.run_until(1)
  plow.set_cost(0, 2)
  expect plow.step(9) is some(:ran(run)) and run.end == 6
  expect cycle(plow.forecast(max_time)) == "4: [1/0/0] sparing [1]"
}

test "a forecast is safe if the only violation has been recorded" {
  var plow = Scheduler.new([task(1, 1, 4, 5)])
  expect plow.run_until(1).size == 1 and plow.history(0).is_broken()
  plow.set_cost(0, 2)
  expect verdict(plow.forecast(max_time)) == "safe"
}

test "the widest window hasn't repeated until its oldest outcome has" {
  forecast = for_ever([task(1, 64, 1, 2)])
  expect verdict(forecast) == "a63 at 63: {"-".repeat(64)} against []"
  expect cycle(forecast) == "1: [0/1/1] sparing [0]"
}

test "a limit in the past covers the outcomes that are due, and leaves them to be reported" {
  var plow = stopped_between_outcomes()
  forecast = plow.forecast(0)
  expect verdict(forecast) == "c0 at 2: - against [a0 b0]"
  expect first_violations(forecast) == ["none", "none", "c0 at 2: -", "d0 at 2: -"]
  expect cycle(forecast) == "none"
  expect plow.next_violation(9).map(report) == "c0 at 2: - against [a0 b0]"
}

test "a forecast goes on past a violation, and doesn't repeat one that's recorded" {
  forecast = stopped_between_outcomes().forecast(max_time)
  expect verdict(forecast) == "c0 at 2: - against [a0 b0]"
  expect first_violations(forecast) == ["none", "b1 at 4: -", "c0 at 2: -", "d0 at 2: -"]
  expect cycle(forecast) == "2: [1/0/0 0/1/1 0/1/1 0/1/1] sparing [0, 0, 0, 0]"
}

test "a violation is found at the limit, and not past it" {
  expect verdict(late_starter().forecast(1001)) == "unknown"
  expect verdict(late_starter().forecast(1002)) == "b0 at 1002: - against [a500]"
}

test "a task that keeps hitting while it falls behind isn't safe" {
  forecast = for_ever([Task { ..task(1, 1, 2, 3), deadline: 50 }])
  expect verdict(forecast) == "a48 at 144: - against [a47]"
  expect cycle(forecast) == "6: [2/1/1] sparing [0]"
}

test "a round that's too long for the clock gives no cycle" {
  forecast = for_ever([task(1, 1, 1 << 59, 1), task(1, 1, (1 << 59) - 1, 1)])
  expect verdict(forecast) == "safe" and cycle(forecast) == "none"
}

test "a violation is still found when the round is too long" {
  forecast = for_ever([task(1, 2, 1 << 59, max_time), task(1, 1, (1 << 59) - 1, 1)])
  expect verdict(forecast) == "a1 at {1 << 59}: -- against [b1]" and cycle(forecast) == "none"
}

test "a round may end at the clock's last tick, and no later" {
  longest = task(1, 1, max_time, max_time)
  expect cycle(for_ever([longest])) == "{max_time}: [1/0/0] sparing [0]"

  late = Task { ..longest, start: each(1, max_time) }
  expect verdict(for_ever([late])) == "safe" and cycle(for_ever([late])) == "none"

  // Once its clock has moved, it isn't light.
  var plow = Scheduler.new([late])
  _ = plow.run_until(1)
  expect verdict(plow.forecast(max_time)) == "unknown"
}

test "rounds with no outcome are passed over, however many there are" {
  // A round is one tick, and only 1,023 jobs are settled before the clock's last.
  var plow = Scheduler.new([Task { ..task(1, 1, 1, 1 << 50), deadline: max_time }])
  expect verdict(plow.forecast(max_time - 1)) == "unknown"
  expect plow.next_violation(max_time).map(report) == "a1024 at {max_time}: - against [a1023]"
}

// These use 14% of the processor, at 60, 30 and 50 Hz. A tick is a nanosecond.
fn three_rates() -> Scheduler {
  Scheduler.new([16_666_667, 33_333_333, 20_000_000].map(period => task(1, 1, period, 1_000_000)))
}

test "a light load is safe at once if no round ends by the limit" {
  for limit in [0, 1 << 50, max_time] {
    forecast = three_rates().forecast(limit)
    expect verdict(forecast) == "safe" and cycle(forecast) == "none"
    expect first_violations(forecast) == ["none", "none", "none"]
  }
}

test "a light load doesn't run up to a late start if no round ends by the limit" {
  forecast = for_ever([task(1, 1, 2, 1), Task { ..task(1, 1, 2, 1), start: max_time - 1 }])
  expect verdict(forecast) == "safe" and cycle(forecast) == "none"
}

test "the snowplow is light until its clock moves" {
  var plow = snowplow()
  expect verdict(plow.forecast(0)) == "safe" and cycle(plow.forecast(0)) == "none"
  _ = plow.run_until(1)
  expect verdict(plow.forecast(0)) == "unknown"
}

test "shares are rounded up, and may add up to exactly 1" {
  expect verdict(Scheduler.new(List.filled(2, task(1, 1, 2, 1))).forecast(0)) == "safe"

  thirds = List.filled(3, task(1, 1, 3, 1))
  expect verdict(Scheduler.new(thirds).forecast(0)) == "unknown"
  expect verdict(for_ever(thirds)) == "safe" and for_ever(thirds).cycle?.ticks == 3
}

test "a deadline that's shorter than the period makes a share larger" {
  hurried = Task { ..task(1, 1, 10, 2), deadline: 3 }
  expect verdict(for_ever([hurried, hurried])) == "b0 at 2: - against [a0]"
}

test "a scheduler that has recorded an outcome isn't light, even at time 0" {
  var plow = Scheduler.new([task(3, 3, 4, 5)])
  _ = plow.run_until(0)
  plow.set_cost(0, 2)
  expect verdict(plow.forecast(max_time)) == "a1 at 6: +-+ against []"
}

test "a scheduler whose clock has moved isn't light, since a job may have an old cost" {
  var plow = Scheduler.new([task(1, 1, 10, 9), Task { ..task(1, 1, 10, 1), start: 5 }])
  _ = plow.run_until(11)
  plow.set_cost(0, 1)
  plow.set_cost(1, 9)
  expect verdict(plow.forecast(max_time)) == "b1 at 17: - against [a1]"
}

fn radar_room(ceiling: Int) -> Text { room(snowplow().headroom(1, ceiling, max_time)) }

test radar_room {
  max_time => "16, as 17 breaks a9 at 195: -+++- against [b7]"
  25       => "16, as 17 breaks a9 at 195: -+++- against [b7]"
  16       => "16, by the ceiling"
  10       => "10, by the ceiling"
  4        => "4, by the ceiling"
  3        => "none, by the ceiling"
}

test "a light cost is headroom, however long a round is" {
  plow = Scheduler.new([16_667, 33_333, 20_000].map(period => task(1, 1, period, 1000)))
  for limit in [1_000_000, max_time] {
    expect room(plow.headroom(0, 16_667, limit))
      == "15333, as 15334 breaks a5 at 84669: - against [c4]"
  }
}

test "with a limit of 0, a headroom is the greatest light cost" {
  expect room(snowplow().headroom(1, 25, 0)) == "8, as 9 is unknown"
}

test "a safe cost above a broken one isn't headroom" {
  var plow = Scheduler.new([task(1, 4, 8, 1), task(1, 1, 2, 1), task(2, 4, 4, 2)])
  expect room(plow.headroom(0, 4, max_time)) == "2, as 3 breaks b15 at 32: - against [a3]"

  plow.set_cost(0, 4)
  forecast = plow.forecast(max_time)
  expect verdict(forecast) == "safe"
  expect cycle(forecast) == "24: [1/2/0 12/0/0 4/2/0] sparing [1, 0, 0]"
}

test "there's no headroom if the present cost isn't safe" {
  plow = late_starter()
  expect room(plow.headroom(0, 5, 1001)) == "none, as 2 is unknown"
  expect room(plow.headroom(0, 5, 1002)) == "none, as 2 breaks b0 at 1002: - against [a500]"
}

// The first task has 2^59 jobs before the base, so a whole forecast would take centuries.
fn endless(cost: Int) -> Scheduler {
  Scheduler.new([task(1, 1, 2, cost), Task { ..task(1, 1, 2, 1), start: max_time }])
}

test "a ceiling below the present cost needs no forecast" {
  expect room(endless(2).headroom(0, 1, max_time)) == "none, by the ceiling"
}

test "headroom looks no further than a cost's first violation" {
  expect room(endless(3).headroom(0, 3, max_time)) == "none, as 3 breaks a0 at 0: - against []"
}

test "headroom can reach the greatest cost" {
  plow = Scheduler.new([task(1, 1, max_time, max_time - 2)])
  expect room(plow.headroom(0, max_time, max_time)) == "{max_time}, by the ceiling"
}

test "an argument that's out of range panics" {
  sim.allow_panics(8)
  plow = snowplow()
  for limit in [-1, max_time + 1] {
    expect tasks.isolated(() => plow.forecast(limit)) fails tasks.StopReport { .. }
    expect tasks.isolated(() => plow.headroom(0, 1, limit)) fails tasks.StopReport { .. }
  }

  for (id, ceiling) in [(0, 0), (0, max_time + 1), (-1, 1), (4, 1)] {
    expect tasks.isolated(() => plow.headroom(id, ceiling, 0)) fails tasks.StopReport { .. }
  }
}

test "safe is for exactly these costs, and a lower one can break a promise" {
  var plow = snowplow()
  plow.set_cost(1, 16)
  expect verdict(plow.forecast(max_time)) == "safe"
  plow.set_cost(3, 7)
  expect plow.forecast(max_time).verdict is :broken(first)
    and describe(first.outcome) == "b39 at 985: -+-"
}

test "a headroom moves with the order and the starts, apart from its light costs" {
  [a, b, c, d] = snowplow_tasks
  reordered = Scheduler.new([b, a, c, d])
  delayed = Scheduler.new([Task { ..a, start: 1 }, b, c, d])
  expect reordered.headroom(0, 25, max_time).cost == 17
  expect delayed.headroom(1, 25, max_time).cost == 15
  expect reordered.headroom(0, 25, 0).cost == 8 and delayed.headroom(1, 25, 0).cost == 8
}

test "a headroom is for a cost that's set right now, and may be lower later" {
  var plow = snowplow()
  _ = plow.run_until(55)
  expect room(plow.headroom(1, 25, max_time)) == "15, as 16 breaks b15 at 385: -+- against [a19 d7]"
  plow.set_cost(1, 16)
  expect plow.next_violation(max_time).map(report) == "b15 at 385: -+- against [a19 d7]"
}

test "a headroom says nothing about the costs between whole ticks" {
  var plow = Scheduler.new(snowplow_tasks.map(coarse => {
    Task.new(coarse.promise, coarse.period * 1000, coarse.cost * 1000)
  }))

  plow.set_cost(1, 15_001)
  expect plow.next_violation(max_time).map(report) == "b12 at 310000: -+- against [a15 d6]"
}

test "a headroom doesn't cover raising two tasks' costs" {
  var plow = snowplow()
  expect plow.headroom(0, 20, max_time).cost == 16 and plow.headroom(1, 20, max_time).cost == 16
  plow.set_cost(1, 16)
  plow.set_cost(0, 7)
  forecast = plow.forecast(max_time)
  expect verdict(forecast) == "d3 at 195: ---- against [a9]"
  expect first_violations(forecast).map(first => copy first.cut(':').0)
    == ["a54 at 1094", "b59 at 1485", "none", "d3 at 195"]
  expect forecast.cycle?.ticks == 200
}

test "a light load may still miss jobs" {
  plow = Scheduler.new([task(1, 1, 100, 10), task(1, 64, 2, 1)])
  expect verdict(plow.forecast(0)) == "safe" and verdict(plow.forecast(max_time)) == "safe"
  expect cycle(plow.forecast(max_time)) == "100: [1/0/0 45/5/0] sparing [0, 58]"
}

test "at time 0, being light follows the present costs" {
  var plow = snowplow()
  plow.set_cost(1, 9)
  expect verdict(plow.forecast(0)) == "unknown"

  plow.set_cost(1, 8)
  _ = plow.run_until(0)
  expect verdict(plow.forecast(0)) == "safe"

  plow.set_cost(1, 9)
  plow.set_cost(3, 6)
  expect verdict(plow.forecast(0)) == "safe"
  expect room(plow.headroom(1, 25, 0)) == "9, as 10 is unknown"
}

test "a light load keeps its promises when costs are lowered and put back" {
  var plow = snowplow()
  plow.set_cost(1, 8)
  expect verdict(plow.forecast(0)) == "safe"
  expect plow.run_until(30).is_empty()
  plow.set_cost(0, 1)
  plow.set_cost(3, 3)
  expect plow.run_until(70).is_empty()
  plow.set_cost(0, 6)
  plow.set_cost(3, 8)
  expect plow.run_until(2000).is_empty()
  expect List.filled_by(4, id => plow.tally(id).hits) == [100, 80, 50, 30]
  expect List.filled_by(4, id => plow.tally(id).misses) == [0, 0, 0, 10]
}

test "a job that isn't too long outlasts its release, and gets a new cost" {
  var plow = snowplow()
  expect plow.run_until(1000).is_empty()
  plow.set_cost(1, 25)
  expect plow.run_until(1025).is_empty()
  plow.set_cost(1, 4)
  expect plow.run_until(2000).is_empty()
  expect plow.tally(1) == Tally { hits: 79, misses: 1, violations: 0 }
}

test "a round that's too long for the clock leaves a load unknown once it isn't light" {
  var plow = Scheduler.new([task(1, 1, 1 << 59, 1), task(1, 1, (1 << 59) - 1, 1)])
  _ = plow.run_until(1)
  forecast = plow.forecast(max_time)
  expect verdict(forecast) == "unknown" and cycle(forecast) == "none"
  expect first_violations(forecast) == ["none", "none"]
}
