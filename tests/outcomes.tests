// When a job is a hit or is dropped, and how that's recorded.
import deadlines { Scheduler, Task }
import ./examples { events, outcomes, reports, task, timeline }

test "a preempted job carries on, and is a hit if it finishes exactly at its deadline" {
  tasks = [task(1, 2, 6, 4), Task { ..task(1, 1, 10, 2), start: 1 }]
  expect timeline(tasks, 6) == "abbaaa"
  expect outcomes(tasks, 6) == "b+3 a+6"
}

test "a preempted job is dropped as soon as it can't finish, and gets no more time" {
  tasks = [task(1, 2, 6, 4), Task { ..task(1, 1, 10, 3), start: 1 }]
  expect timeline(tasks, 6) == "abbb.."
  expect outcomes(tasks, 6) == "a-4 b+4"
}

test "a job says when it will be dropped, if it gets no more time" {
  var plow = Scheduler.new([task(1, 1, 9, 9), task(1, 1, 9, 4)])
  expect plow.next_violation(9) is some(violation)
    and violation.outcome.time == 6
    and violation.outcome.job.hopeless_at() == 6
}

test "a job that's too long for its deadline is dropped at its release" {
  tasks = [Task { ..task(1, 1, 5, 3), deadline: 2 }, task(1, 9, 5, 1)]
  expect timeline(tasks, 6) == "b....b"
  expect outcomes(tasks, 6) == "a-0 b+1 a-5 b+6"
}

test "a task's history has the outcomes so far" {
  var plow = Scheduler.new([task(2, 4, 2, 2), task(2, 4, 2, 2)])
  _ = events(edit plow, 6)
  expect "{plow.history(0)} {plow.history(1)}" == "++-+ +-+-"
}

test "with a deadline longer than the period, a task's jobs queue up in order" {
  expect outcomes([Task { ..task(1, 2, 2, 3), deadline: 5 }], 12) == "a+3 a+6 a+9 a-9 a+12"
}

test "a queued job is dropped at its turn, even if it was hopeless long before" {
  // The second job can't finish from time 3 on.
  tasks = [Task { ..task(1, 1, 2, 10), deadline: 10 }]
  expect reports(tasks, 9).is_empty()
  expect reports(tasks, 10).first() == "a1 at 10: - against [a0]"
}

test "a queued job that's hopeless doesn't yet cost its task a miss to spare" {
  // At time 5, a1 is already lost, and a0 needs one more tick. b0 could have waited.
  tasks = [Task { ..task(1, 2, 4, 6), deadline: 6 }, Task { ..task(1, 1, 50, 1), start: 5 }]
  expect timeline(tasks, 6) == "aaaaab"
  expect reports(tasks, 6) == ["a1 at 6: -- against [b0 a0]"]
}
