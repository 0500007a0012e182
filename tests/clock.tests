// Where the clock stops, and how far it goes.
import deadlines { Promise, Scheduler, Task, max_time }
import ./examples { broken_jobs, outcomes, stopped_between_outcomes, task }

test "the clock moves with no tasks, and never goes back" {
  var plow = Scheduler.new([])
  expect plow.step(50) is none and plow.now == 50
  expect plow.step(20) is none and plow.now == 50
}

test "the clock stops at each violation when they're taken one at a time" {
  var plow = Scheduler.new([task(1, 1, 10, 6), task(2, 3, 10, 5)])
  expect plow.next_violation(15) is none and plow.now == 15
  expect plow.next_violation(100)?.outcome.time == 16 and plow.now == 16
  expect plow.next_violation(100)?.outcome.time == 26 and plow.now == 26
}

test "outcomes that are already due are returned, even by a run up to an earlier time" {
  var plow = stopped_between_outcomes()
  expect broken_jobs(plow.run_until(each(0, 2))) == "c0@2 d0@2" and plow.now == 2
}

test "idle time is skipped, however long it is" {
  tasks = [Task { ..task(1, 1, max_time / 2, 1), start: max_time / 2 - 1 }]
  expect outcomes(tasks, max_time) == "a+{max_time / 2} a+{max_time}"
}

expect max_time == 1 << 60
expect Task { promise: Promise { hits: 1, window: 1 }, period: 2, cost: 1, deadline: 2 }.start == 0

test "the largest times don't overflow" {
  longest = task(1, 64, max_time, max_time)
  tasks = [longest, longest, Task { ..task(1, 1, max_time, 1), start: max_time }]
  expect outcomes(tasks, max_time) == "b-1 a+{max_time}"
}
