// How far a task's cost can grow, and what that doesn't cover.
import deadlines { Scheduler, Task, max_time }
import ./examples {
  cycle, first_violations, late_starter, report, room, snowplow, snowplow_tasks, task, verdict,
}

fn radar_room(ceiling: Int) -> Text { room(snowplow().headroom(1, ceiling, max_time)) }

test radar_room {
  max_time => "16, as 17 breaks a9 at 195: -+++- against [b7]"
  25       => "16, as 17 breaks a9 at 195: -+++- against [b7]"
  16       => "16, by the ceiling"
  10       => "10, by the ceiling"
  4        => "4, by the ceiling"
  3        => "none, by the ceiling"
}

test "there's no headroom if the present cost isn't safe" {
  plow = late_starter()
  expect room(plow.headroom(0, 5, 1001)) == "none, as 2 is unknown"
  expect room(plow.headroom(0, 5, 1002)) == "none, as 2 breaks b0 at 1002: - against [a500]"
}

test "a safe cost above a broken one isn't headroom" {
  var plow = Scheduler.new([task(1, 4, 8, 1), task(1, 1, 2, 1), task(2, 4, 4, 2)])
  expect room(plow.headroom(0, 4, max_time)) == "2, as 3 breaks b15 at 32: - against [a3]"

  plow.set_cost(0, 4)
  forecast = plow.forecast(max_time)
  expect verdict(forecast) == "safe"
  expect cycle(forecast) == "24: [1/2/0 12/0/0 4/2/0] sparing [1, 0, 0]"
}

test "headroom can reach the greatest cost" {
  plow = Scheduler.new([task(1, 1, max_time, max_time - 2)])
  expect room(plow.headroom(0, max_time, max_time)) == "{max_time}, by the ceiling"
}

// The first task has 2^59 jobs before the base, so a whole forecast would take centuries.
fn endless(cost: Int) -> Scheduler {
  Scheduler.new([task(1, 1, 2, cost), Task { ..task(1, 1, 2, 1), start: max_time }])
}

test "a ceiling below the present cost needs no forecast" {
  expect room(endless(2).headroom(0, 1, max_time)) == "none, by the ceiling"
}

test "headroom looks no further than a cost's first violation" {
  expect room(endless(3).headroom(0, 3, max_time)) == "none, as 3 breaks a0 at 0: - against []"
}

test "a light cost is headroom, however long a round is" {
  plow = Scheduler.new([16_667, 33_333, 20_000].map(period => task(1, 1, period, 1000)))
  for limit in [1_000_000, max_time] {
    expect room(plow.headroom(0, 16_667, limit))
      == "15333, as 15334 breaks a5 at 84669: - against [c4]"
  }
}

test "with a limit of 0, a headroom is the greatest light cost" {
  expect room(snowplow().headroom(1, 25, 0)) == "8, as 9 is unknown"
}

test "a headroom is for a cost that's set right now, and may be lower later" {
  var plow = snowplow()
  _ = plow.run_until(55)
  expect room(plow.headroom(1, 25, max_time)) == "15, as 16 breaks b15 at 385: -+- against [a19 d7]"
  plow.set_cost(1, 16)
  expect plow.next_violation(max_time).map(report) == "b15 at 385: -+- against [a19 d7]"
}

test "a headroom says nothing about the costs between whole ticks" {
  var plow = Scheduler.new(snowplow_tasks.map(coarse => {
    Task.new(coarse.promise, coarse.period * 1000, coarse.cost * 1000)
  }))

  plow.set_cost(1, 15_001)
  expect plow.next_violation(max_time).map(report) == "b12 at 310000: -+- against [a15 d6]"
}

test "a headroom doesn't cover raising two tasks' costs" {
  var plow = snowplow()
  expect plow.headroom(0, 20, max_time).cost == 16 and plow.headroom(1, 20, max_time).cost == 16
  plow.set_cost(1, 16)
  plow.set_cost(0, 7)
  forecast = plow.forecast(max_time)
  expect verdict(forecast) == "d3 at 195: ---- against [a9]"
  expect first_violations(forecast).map(first => copy first.cut(':').0)
    == ["a54 at 1094", "b59 at 1485", "none", "d3 at 195"]
  expect forecast.cycle?.ticks == 200
}

test "a headroom moves with the order and the starts, apart from its light costs" {
  [a, b, c, d] = snowplow_tasks
  reordered = Scheduler.new([b, a, c, d])
  delayed = Scheduler.new([Task { ..a, start: 1 }, b, c, d])
  expect reordered.headroom(0, 25, max_time).cost == 17
  expect delayed.headroom(1, 25, max_time).cost == 15
  expect reordered.headroom(0, 25, 0).cost == 8 and delayed.headroom(1, 25, 0).cost == 8
}
