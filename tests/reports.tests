// Which outcomes are reported as violations, and with which competing jobs.
import deadlines { Scheduler, Tally, Task }
import ./examples { reports, task }

test "misses that a promise allows aren't violations" {
  var plow = Scheduler.new([task(1, 2, 2, 2), task(1, 2, 2, 2)])
  expect plow.run_until(200).is_empty()
  expect plow.tally(0) == Tally { hits: 50, misses: 50, violations: 0 }
}

test "each run with too few hits is reported, even one that ends with a hit" {
  tasks = [Task { ..task(1, 1, 100, 2), deadline: 2 }, task(3, 3, 2, 1)]
  expect reports(tasks, 20)
    == ["b0 at 2: ++- against [a0]", "b1 at 3: +-+ against []", "b2 at 5: -++ against []"]
}

test "a violation lists the competing jobs, beginning with the one that had the processor" {
  tasks = [task(1, 5, 20, 1), task(1, 1, 5, 3), task(1, 2, 20, 1), task(1, 1, 4, 4)]
  expect reports(tasks, 3) == ["b0 at 3: - against [d0 c0 a0]"]
}

test "jobs that are settled together compete with each other, and one that's just released doesn't" {
  strict = task(1, 1, 9, 9)
  tasks = [Task { ..task(1, 1, 9, 1), deadline: 1 }, strict, strict, Task { ..strict, start: 1 }]
  expect reports(tasks, 1) == ["b0 at 1: - against [a0 c0]", "c0 at 1: - against [a0 b0]"]
}

test "a job that's dropped at its release is reported with the jobs of the tick before" {
  tasks = [task(1, 1, 9, 2), Task { ..task(1, 1, 9, 3), deadline: 2, start: 2 }]
  expect reports(tasks, 2) == ["b0 at 2: - against [a0]"]
}

test "the job that had the last tick is listed ahead of its ties, even if it has just finished" {
  tasks = [
    Task { ..task(1, 1, 10, 1), deadline: 8, start: 2 },
    task(1, 1, 10, each(6, 3)),
    Task { ..task(1, 1, 10, 8), deadline: 9, start: 1 },
  ]
  expect reports(tasks, 10).first() == "c0 at 3: - against [b0 a0]"
}
