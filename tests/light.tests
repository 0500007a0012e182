// Which schedulers are light, and what follows from that.
import deadlines { Scheduler, Task, max_time }
import random
import ./examples { cycle, first_violations, for_ever, room, snowplow, task, verdict }

test "shares are rounded up, and may add up to exactly 1" {
  expect verdict(Scheduler.new(List.filled(2, task(1, 1, 2, 1))).forecast(0)) == "safe"

  thirds = List.filled(3, task(1, 1, 3, 1))
  expect verdict(Scheduler.new(thirds).forecast(0)) == "unknown"
  expect verdict(for_ever(thirds)) == "safe" and for_ever(thirds).cycle?.ticks == 3
}

test "a deadline that's shorter than the period makes a share larger" {
  hurried = Task { ..task(1, 1, 10, 2), deadline: 3 }
  expect verdict(for_ever([hurried, hurried])) == "b0 at 2: - against [a0]"
}

test "at time 0, being light follows the present costs" {
  var plow = snowplow()
  plow.set_cost(1, 9)
  expect verdict(plow.forecast(0)) == "unknown"

  plow.set_cost(1, 8)
  _ = plow.run_until(0)
  expect verdict(plow.forecast(0)) == "safe"

  plow.set_cost(1, 9)
  plow.set_cost(3, 6)
  expect verdict(plow.forecast(0)) == "safe"
  expect room(plow.headroom(1, 25, 0)) == "9, as 10 is unknown"
}

test "the snowplow is light until its clock moves" {
  var plow = snowplow()
  expect verdict(plow.forecast(0)) == "safe" and cycle(plow.forecast(0)) == "none"
  _ = plow.run_until(1)
  expect verdict(plow.forecast(0)) == "unknown"
}

test "a scheduler whose clock has moved isn't light, since a job may have an old cost" {
  var plow = Scheduler.new([task(1, 1, 10, 9), Task { ..task(1, 1, 10, 1), start: 5 }])
  _ = plow.run_until(11)
  plow.set_cost(0, 1)
  plow.set_cost(1, 9)
  expect verdict(plow.forecast(max_time)) == "b1 at 17: - against [a1]"
}

test "a scheduler that has recorded an outcome isn't light, even at time 0" {
  var plow = Scheduler.new([task(3, 3, 4, 5)])
  _ = plow.run_until(0)
  plow.set_cost(0, 2)
  expect verdict(plow.forecast(max_time)) == "a1 at 6: +-+ against []"
}

// These use 14% of the processor, at 60, 30 and 50 Hz. A tick is a nanosecond.
fn three_rates() -> Scheduler {
  Scheduler.new([16_666_667, 33_333_333, 20_000_000].map(period => task(1, 1, period, 1_000_000)))
}

test "a light load is safe at once if no round ends by the limit" {
  for limit in [0, 1 << 50, max_time] {
    forecast = three_rates().forecast(limit)
    expect verdict(forecast) == "safe" and cycle(forecast) == "none"
    expect first_violations(forecast) == ["none", "none", "none"]
  }
}

test "a light load doesn't run up to a late start if no round ends by the limit" {
  forecast = for_ever([task(1, 1, 2, 1), Task { ..task(1, 1, 2, 1), start: max_time - 1 }])
  expect verdict(forecast) == "safe" and cycle(forecast) == "none"
}

test "a light load may still miss jobs" {
  plow = Scheduler.new([task(1, 1, 100, 10), task(1, 64, 2, 1)])
  expect verdict(plow.forecast(0)) == "safe" and verdict(plow.forecast(max_time)) == "safe"
  expect cycle(plow.forecast(max_time)) == "100: [1/0/0 45/5/0] sparing [0, 58]"
}

test "a light load keeps its promises when costs are lowered and put back" {
  var plow = snowplow()
  plow.set_cost(1, 8)
  expect verdict(plow.forecast(0)) == "safe"
  expect plow.run_until(30).is_empty()
  plow.set_cost(0, 1)
  plow.set_cost(3, 3)
  expect plow.run_until(70).is_empty()
  plow.set_cost(0, 6)
  plow.set_cost(3, 8)
  expect plow.run_until(2000).is_empty()
  expect List.filled_by(4, id => plow.tally(id).hits) == [100, 80, 50, 30]
  expect List.filled_by(4, id => plow.tally(id).misses) == [0, 0, 0, 10]
}

// The policy may skip a job here, but the jobs with no misses to spare run in order of deadline,
// which always finds time for them.
test "no promise is broken on a processor that isn't overloaded" (seed: u32) {
  var rng = random.new(seed), tasks = List<Task>(), free = 120
  for _ in 0..30 {
    // Each job fits in `room` ticks. Those all divide 120, so the shares of the processor are
    // exact.
    room = rng.choice([2, 3, 4, 5, 6, 8, 10, 12]) else panic("the list isn't empty")
    cost = 1 + rng.below(room)
    if cost * 120 / room > free { continue }
    free -= cost * 120 / room

    window = 1 + rng.below(4)
    tight = Task { ..task(1 + rng.below(window), window, room, cost), start: rng.below(12) }
    tasks.push(match rng.below(4) {
      0 => Task { ..tight, period: room + rng.below(12) }
      1 => Task { ..tight, deadline: room + rng.below(12) }
      else => tight
    })
  }

  var plow = Scheduler.new(tasks)
  expect plow.run_until(500).is_empty()
}
