import random
import ./tests/examples {
  broken_jobs, describe, events, outcomes, reports, snowplow, stopped_between_outcomes, task,
  timeline,
}

test "a lone task runs at each release, and the processor rests between" {
  tasks = [Task { ..task(1, 1, 4, 2), start: 1 }]
  expect timeline(tasks, 9) == ".aa..aa.."
  expect outcomes(tasks, 9) == "a+3 a+7"
}

test "the fewest misses to spare goes before the earlier deadline" {
  expect timeline([task(1, 3, 5, 2), task(2, 3, 9, 2)], 5) == "bbaa."
}

test "a tie goes to the earlier deadline, and then to the task that was listed first" {
  expect timeline([task(1, 2, 9, 2), task(2, 3, 5, 2)], 5) == "bbaa."
  expect timeline([task(1, 2, 5, 2), task(2, 3, 5, 2)], 5) == "aabb."
}

test "two tasks that each need the whole processor take turns" {
  tasks = [task(1, 2, 2, 2), task(1, 2, 2, 2)]
  expect timeline(tasks, 8) == "aabbaabb"
  expect outcomes(tasks, 8) == "b-1 a+2 a-3 b+4 b-5 a+6 a-7 b+8"
}

test "a preempted job carries on, and is a hit if it finishes exactly at its deadline" {
  tasks = [task(1, 2, 6, 4), Task { ..task(1, 1, 10, 2), start: 1 }]
  expect timeline(tasks, 6) == "abbaaa"
  expect outcomes(tasks, 6) == "b+3 a+6"
}

test "a preempted job is dropped as soon as it can't finish, and gets no more time" {
  tasks = [task(1, 2, 6, 4), Task { ..task(1, 1, 10, 3), start: 1 }]
  expect timeline(tasks, 6) == "abbb.."
  expect outcomes(tasks, 6) == "a-4 b+4"
}

test "a job says when it will be dropped, if it gets no more time" {
  var plow = Scheduler.new([task(1, 1, 9, 9), task(1, 1, 9, 4)])
  expect plow.next_violation(9) is some(violation)
    and violation.outcome.time == 6
    and violation.outcome.job.hopeless_at() == 6
}

test "a job that's too long for its deadline is dropped at its release" {
  tasks = [Task { ..task(1, 1, 5, 3), deadline: 2 }, task(1, 9, 5, 1)]
  expect timeline(tasks, 6) == "b....b"
  expect outcomes(tasks, 6) == "a-0 b+1 a-5 b+6"
}

test "with a deadline longer than the period, a task's jobs queue up in order" {
  expect outcomes([Task { ..task(1, 2, 2, 3), deadline: 5 }], 12) == "a+3 a+6 a+9 a-9 a+12"
}

test "a task's history has the outcomes so far" {
  var plow = Scheduler.new([task(2, 4, 2, 2), task(2, 4, 2, 2)])
  _ = events(edit plow, 6)
  expect "{plow.history(0)} {plow.history(1)}" == "++-+ +-+-"
}

test "the clock moves with no tasks, and never goes back" {
  var plow = Scheduler.new([])
  expect plow.step(50) is none and plow.now == 50
  expect plow.step(20) is none and plow.now == 50
}

expect max_time == 1 << 60
expect Task { promise: Promise { hits: 1, window: 1 }, period: 2, cost: 1, deadline: 2 }.start == 0

test "idle time is skipped, however long it is" {
  tasks = [Task { ..task(1, 1, max_time / 2, 1), start: max_time / 2 - 1 }]
  expect outcomes(tasks, max_time) == "a+{max_time / 2} a+{max_time}"
}

test "the largest times don't overflow" {
  longest = task(1, 64, max_time, max_time)
  tasks = [longest, longest, Task { ..task(1, 1, max_time, 1), start: max_time }]
  expect outcomes(tasks, max_time) == "b-1 a+{max_time}"
}

test "misses that a promise allows aren't violations" {
  var plow = Scheduler.new([task(1, 2, 2, 2), task(1, 2, 2, 2)])
  expect plow.run_until(200).is_empty()
  expect plow.tally(0) == Tally { hits: 50, misses: 50, violations: 0 }
}

test "a violation lists the competing jobs, beginning with the one that had the processor" {
  tasks = [task(1, 5, 20, 1), task(1, 1, 5, 3), task(1, 2, 20, 1), task(1, 1, 4, 4)]
  expect reports(tasks, 3) == ["b0 at 3: - against [d0 c0 a0]"]
}

test "jobs that are settled together compete with each other, and one that's just released doesn't" {
  strict = task(1, 1, 9, 9)
  tasks = [Task { ..task(1, 1, 9, 1), deadline: 1 }, strict, strict, Task { ..strict, start: 1 }]
  expect reports(tasks, 1) == ["b0 at 1: - against [a0 c0]", "c0 at 1: - against [a0 b0]"]
}

test "each run with too few hits is reported, even one that ends with a hit" {
  tasks = [Task { ..task(1, 1, 100, 2), deadline: 2 }, task(3, 3, 2, 1)]
  expect reports(tasks, 20)
    == ["b0 at 2: ++- against [a0]", "b1 at 3: +-+ against []", "b2 at 5: -++ against []"]
}

test "a task whose promise is broken doesn't outrank one that's about to break its own" {
  tasks = [Task { ..task(1, 1, 4, 3), deadline: 3 }, Task { ..task(1, 1, 4, 2), deadline: 2 }]
  expect outcomes(tasks, 7) == "a-1 b+2 a-5 b+6"
}

test "a new cost applies from the next job, and can make it hopeless" {
  var plow = Scheduler.new([task(1, 1, 4, 2)])
  expect plow.run_until(1).is_empty()
  plow.set_cost(0, 5)
  expect plow.run_until(7).map(violation => violation.outcome.time) == [4]
  plow.set_cost(0, 4)
  expect plow.run_until(12).is_empty()
  expect plow.tally(0) == Tally { hits: 2, misses: 1, violations: 1 }
}

// The snowplow's radar is too long from time 1000, until the clock has been run to `end`.
fn radar_burst(end: Time) -> List<Text> {
  var plow = snowplow(), violations = plow.run_until(1000)
  plow.set_cost(1, 26)
  violations += plow.run_until(end)
  plow.set_cost(1, 4)
  violations += plow.run_until(2000)
  expect plow.tally(1).misses == if end < 1025 { 1 } else { 2 }
  violations.map(violation => describe(violation.outcome))
}

test "running to a time drops a too-long job that's released just then" {
  expect radar_burst(1024).is_empty()
  expect radar_burst(1025) == ["b41 at 1025: +--", "b42 at 1054: --+"]
}

test "the clock stops at each violation when they're taken one at a time" {
  var plow = Scheduler.new([task(1, 1, 10, 6), task(2, 3, 10, 5)])
  expect plow.next_violation(15) is none and plow.now == 15
  expect plow.next_violation(100)?.outcome.time == 16 and plow.now == 16
  expect plow.next_violation(100)?.outcome.time == 26 and plow.now == 26
}

test "outcomes that are already due are returned, even by a run up to an earlier time" {
  var plow = stopped_between_outcomes()
  expect broken_jobs(plow.run_until(each(0, 2))) == "c0@2 d0@2" and plow.now == 2
}

test "between outcomes, a lower cost saves a job that hasn't competed" {
  var plow = stopped_between_outcomes()
  plow.set_cost(3, 2)
  expect broken_jobs(plow.run_until(2)) == "c0@2"
}

test "between outcomes, a higher cost can drop an earlier task's next job" {
  var plow = stopped_between_outcomes()
  plow.set_cost(0, 3)
  expect broken_jobs(plow.run_until(2)) == "a1@2 c0@2 d0@2"
}

// The policy may skip a job here, but the jobs with no misses to spare run in order of deadline,
// which always finds time for them.
test "no promise is broken on a processor that isn't overloaded" (seed: u32) {
  var rng = random.new(seed), tasks = List<Task>(), free = 120
  for _ in 0..30 {
    // Each job fits in `room` ticks. Those all divide 120, so the shares of the processor are
    // exact.
    room = rng.choice([2, 3, 4, 5, 6, 8, 10, 12]) else panic("the list isn't empty")
    cost = 1 + rng.below(room)
    if cost * 120 / room > free { continue }
    free -= cost * 120 / room

    window = 1 + rng.below(4)
    tight = Task { ..task(1 + rng.below(window), window, room, cost), start: rng.below(12) }
    tasks.push(match rng.below(4) {
      0 => Task { ..tight, period: room + rng.below(12) }
      1 => Task { ..tight, deadline: room + rng.below(12) }
      else => tight
    })
  }

  var plow = Scheduler.new(tasks)
  expect plow.run_until(500).is_empty()
}

test "under overload, a promise may be broken that another schedule would keep" {
  // Taking turns as "abac" would keep all three.
  tasks = [task(1, 2, 1, 1), task(1, 4, 1, 1), task(1, 4, 1, 1)]
  expect timeline(tasks, 4) == "aaab"
  expect reports(tasks, 4) == ["c3 at 4: ---- against [b3 a3]"]
}

test "a queued job is dropped at its turn, even if it was hopeless long before" {
  // The second job can't finish from time 3 on.
  tasks = [Task { ..task(1, 1, 2, 10), deadline: 10 }]
  expect reports(tasks, 9).is_empty()
  expect reports(tasks, 10).first() == "a1 at 10: - against [a0]"
}

test "a queued job that's hopeless doesn't yet cost its task a miss to spare" {
  // At time 5, a1 is already lost, and a0 needs one more tick. b0 could have waited.
  tasks = [Task { ..task(1, 2, 4, 6), deadline: 6 }, Task { ..task(1, 1, 50, 1), start: 5 }]
  expect timeline(tasks, 6) == "aaaaab"
  expect reports(tasks, 6) == ["a1 at 6: -- against [b0 a0]"]
}

test "a new cost reaches a job that was released earlier, and is still queued" {
  var plow = Scheduler.new([Task { ..task(1, 1, 2, 4), deadline: 8 }])
  expect plow.run_until(3).is_empty()
  plow.set_cost(0, 7)
  expect broken_jobs(plow.run_until(4)) == "a1@4"
}

test "a job that's dropped at its release is reported with the jobs of the tick before" {
  tasks = [task(1, 1, 9, 2), Task { ..task(1, 1, 9, 3), deadline: 2, start: 2 }]
  expect reports(tasks, 2) == ["b0 at 2: - against [a0]"]
}

test "a running job keeps the processor on an exact tie, wherever the clock is stopped" {
  tasks = [task(1, 1, 4, 1), task(1, 1, 8, 5)]
  expect timeline(tasks, 8) == "abbbbba."
  expect timeline(tasks, 8, stops: [4]) == "abbbbba."
  expect timeline(tasks, 8, stops: [0, 1, 2, 3, 4, 5, 6, 7]) == "abbbbba."
}

test "an earlier deadline or fewer misses to spare interrupts at once" {
  expect timeline([Task { ..task(1, 1, 4, 1), deadline: 3 }, task(1, 1, 8, 5)], 8) == "abbbabb."
  expect timeline([task(1, 1, 4, 1), task(1, 2, 8, 5)], 8) == "abbbabb."
}

test "a job that has lost the processor has lost its favor" {
  tasks = [
    Task { ..task(1, 1, 10, 2), deadline: 8, start: 2 },
    task(1, 1, 10, 5),
    Task { ..task(1, 1, 10, 1), deadline: 1, start: 3 },
  ]
  expect timeline(tasks, 8) == "bbbcaabb"

  // It's listed in the order of the tasks again, from the first tick that it doesn't have.
  hopeless = Task { ..task(1, 1, 1, 2), start: 3 }
  expect reports(tasks + [hopeless], 4)
    == ["d0 at 3: - against [b0 a0]", "d1 at 4: - against [c0 a0 b0]"]
}

test "a task's next job doesn't inherit the favor" {
  tasks = [Task { ..task(1, 1, 4, 1), start: 4 }, task(1, 1, 4, 4)]
  expect timeline(tasks, 5) == "bbbba"
  expect outcomes(tasks, 5) == "b+4 a+5 b-5"
}

test "the job that had the last tick is listed ahead of its ties, even if it has just finished" {
  tasks = [
    Task { ..task(1, 1, 10, 1), deadline: 8, start: 2 },
    task(1, 1, 10, each(6, 3)),
    Task { ..task(1, 1, 10, 8), deadline: 9, start: 1 },
  ]
  expect reports(tasks, 10).first() == "c0 at 3: - against [b0 a0]"
}

test "the job that waits on a tie may miss, and outcomes still come in the order of the tasks" {
  tasks = [task(1, 1, 4, 2), task(1, 1, 8, 5)]
  expect timeline(tasks, 8) == "aabbbbb."
  expect outcomes(tasks, 8) == "a+2 a-7 b+7"
  expect reports(tasks, 8) == ["a1 at 7: - against [b0]"]
}

test "with the latest deadlines and the most to spare, the favor wins only an exact tie" {
  running = Task { ..task(1, 64, max_time, 2), start: max_time - 2 }
  rival = Task { ..task(1, 64, max_time, 1), start: max_time - 1 }
  expect outcomes([Task { ..rival, deadline: max_time - 1 }, running], max_time) == "b+{max_time}"
  expect outcomes([Task { ..rival, deadline: max_time - 2 }, running], max_time) == "a+{max_time}"
}
