// Which job gets the processor.
import deadlines { Task, max_time }
import ./examples { outcomes, reports, task, timeline }

test "a lone task runs at each release, and the processor rests between" {
  tasks = [Task { ..task(1, 1, 4, 2), start: 1 }]
  expect timeline(tasks, 9) == ".aa..aa.."
  expect outcomes(tasks, 9) == "a+3 a+7"
}

test "the fewest misses to spare goes before the earlier deadline" {
  expect timeline([task(1, 3, 5, 2), task(2, 3, 9, 2)], 5) == "bbaa."
}

test "a tie goes to the earlier deadline, and then to the task that was listed first" {
  expect timeline([task(1, 2, 9, 2), task(2, 3, 5, 2)], 5) == "bbaa."
  expect timeline([task(1, 2, 5, 2), task(2, 3, 5, 2)], 5) == "aabb."
}

test "an earlier deadline or fewer misses to spare interrupts at once" {
  expect timeline([Task { ..task(1, 1, 4, 1), deadline: 3 }, task(1, 1, 8, 5)], 8) == "abbbabb."
  expect timeline([task(1, 1, 4, 1), task(1, 2, 8, 5)], 8) == "abbbabb."
}

test "a task whose promise is broken doesn't outrank one that's about to break its own" {
  tasks = [Task { ..task(1, 1, 4, 3), deadline: 3 }, Task { ..task(1, 1, 4, 2), deadline: 2 }]
  expect outcomes(tasks, 7) == "a-1 b+2 a-5 b+6"
}

test "two tasks that each need the whole processor take turns" {
  tasks = [task(1, 2, 2, 2), task(1, 2, 2, 2)]
  expect timeline(tasks, 8) == "aabbaabb"
  expect outcomes(tasks, 8) == "b-1 a+2 a-3 b+4 b-5 a+6 a-7 b+8"
}

test "under overload, a promise may be broken that another schedule would keep" {
  // Taking turns as "abac" would keep all three.
  tasks = [task(1, 2, 1, 1), task(1, 4, 1, 1), task(1, 4, 1, 1)]
  expect timeline(tasks, 4) == "aaab"
  expect reports(tasks, 4) == ["c3 at 4: ---- against [b3 a3]"]
}

test "a running job keeps the processor on an exact tie, wherever the clock is stopped" {
  tasks = [task(1, 1, 4, 1), task(1, 1, 8, 5)]
  expect timeline(tasks, 8) == "abbbbba."
  expect timeline(tasks, 8, stops: [4]) == "abbbbba."
  expect timeline(tasks, 8, stops: [0, 1, 2, 3, 4, 5, 6, 7]) == "abbbbba."
}

test "a job that has lost the processor has lost its favor" {
  tasks = [
    Task { ..task(1, 1, 10, 2), deadline: 8, start: 2 },
    task(1, 1, 10, 5),
    Task { ..task(1, 1, 10, 1), deadline: 1, start: 3 },
  ]
  expect timeline(tasks, 8) == "bbbcaabb"

  // It's listed in the order of the tasks again, from the first tick that it doesn't have.
  hopeless = Task { ..task(1, 1, 1, 2), start: 3 }
  expect reports(tasks + [hopeless], 4)
    == ["d0 at 3: - against [b0 a0]", "d1 at 4: - against [c0 a0 b0]"]
}

test "a task's next job doesn't inherit the favor" {
  tasks = [Task { ..task(1, 1, 4, 1), start: 4 }, task(1, 1, 4, 4)]
  expect timeline(tasks, 5) == "bbbba"
  expect outcomes(tasks, 5) == "b+4 a+5 b-5"
}

test "the job that waits on a tie may miss, and outcomes still come in the order of the tasks" {
  tasks = [task(1, 1, 4, 2), task(1, 1, 8, 5)]
  expect timeline(tasks, 8) == "aabbbbb."
  expect outcomes(tasks, 8) == "a+2 a-7 b+7"
  expect reports(tasks, 8) == ["a1 at 7: - against [b0]"]
}

test "with the latest deadlines and the most to spare, the favor wins only an exact tie" {
  running = Task { ..task(1, 64, max_time, 2), start: max_time - 2 }
  rival = Task { ..task(1, 64, max_time, 1), start: max_time - 1 }
  expect outcomes([Task { ..rival, deadline: max_time - 1 }, running], max_time) == "b+{max_time}"
  expect outcomes([Task { ..rival, deadline: max_time - 2 }, running], max_time) == "a+{max_time}"
}
