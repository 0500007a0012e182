// Compares the scheduler with the model, tick for tick.
import deadlines { Promise, Task }
import random
import ./examples { crowded_moment, task }
import ./pair { Call, Pair, Way }
import ./random_tasks { tie_prone_task }

// Lets each of those numbers of ticks pass in turn, once for each way of moving the clock.
fn expect_agreement(tasks: [Task], stretches: [Int]) {
  for way in Way.all {
    var pair = Pair.new(tasks)
    for ticks in stretches { pair.pass(way, ticks) }
  }
}

test "a few tasks agree with the model, wherever the clock is paused" (seed: u32) {
  var rng = random.new(seed)
  tasks = List.filled_by(rng.below(7), _ => tie_prone_task(edit rng, 6, 12))
  expect_agreement(tasks, List.filled_by(12, _ => rng.below(16)))
}

test "long windows agree with the model, after the word has filled" (seed: u32) {
  var rng = random.new(seed)
  expect_agreement(List.filled_by(3, _ => tie_prone_task(edit rng, 64, 4)), [300])
}

test "many tasks agree with the model" (seed: u32) {
  var rng = random.new(seed)
  expect_agreement(List.filled_by(20 + rng.below(20), _ => tie_prone_task(edit rng, 4, 60)), [120])
}

test "long lists of competing jobs agree with the model" {
  var rng = random.new(1)
  expect_agreement(List.filled_by(200, _ => tie_prone_task(edit rng, 4, 60)), [12])
}

test "every pair of tiny tasks agrees with the model" {
  var tasks = List<Task>()
  for (hits, window) in [(1, 1), (1, 2), (2, 3)] {
    for period in 2..=3 {
      for cost in 1..=3 {
        for deadline in [1, 2, 4] {
          tasks.push(Task { promise: Promise { hits, window }, period, cost, deadline })
        }
      }
    }
  }

  for first in tasks {
    for second in tasks { expect_agreement([first, second], [18]) }
  }
}

test "tasks whose costs change agree with the model" (seed: u32) {
  for way in Way.all {
    var rng = random.new(seed)
    tasks = List.filled_by(1 + rng.below(4), _ => tie_prone_task(edit rng, 6, 12))
    var pair = Pair.new(tasks)
    for _ in 0..40 {
      match rng.below(2) {
        0 => pair.pass(way, rng.below(8))
        else => pair.set_cost(rng.below(tasks.size), 1 + rng.below(8))
      }
    }
  }
}

test "a job that a new cost makes hopeless is reported with the last tick's jobs" {
  way = each(Way.all)
  var pair = Pair.new(List.filled(2, task(1, 1, 4, 2)))
  pair.pass(way, 4)
  pair.set_cost(0, 5)
  pair.pass(way, 0)
}

test "a caller may stop after any call, and go on by any other" (seed: u32) {
  var rng = random.new(seed)
  tasks = List.filled_by(1 + rng.below(6), _ => tie_prone_task(edit rng, 3, 5))
  var pair = Pair.new(tasks)
  for _ in 0..150 {
    ticks = rng.below(9) - 2
    pair.make_call(match rng.below(8) {
      0 => :run(:run_until, ticks)
      1..=3 => :run(:next_violation, ticks)
      4..=5 => :run(:step, ticks)
      else => :set_cost(rng.below(tasks.size), 1 + rng.below(8))
    })
  }
}

test "asking for a forecast or a headroom changes no later answer" (seed: u32) {
  var rng = random.new(seed)
  tasks = List.filled_by(1 + rng.below(4), _ => tie_prone_task(edit rng, 3, 5))
  var pair = Pair.new(tasks)
  while pair.step(20) {
    _ = pair.plow.forecast(rng.below(60))
    _ = pair.plow.headroom(rng.below(tasks.size), 8, rng.below(60))
    pair.expect_same_state()
  }
}

fn try_every_sequence(pair: Pair, calls: [Call], length: Int) {
  if length == 0 {
    var rest = copy pair
    rest.run_until(rest.model.now + 6)
    return
  }

  for call in calls {
    var next = copy pair
    next.make_call(call)
    try_every_sequence(next, calls, length - 1)
  }
}

test "any three calls agree with the model, between outcomes that come at the same time" {
  var pair = Pair.new(crowded_moment())
  expect pair.next_violation(9) and pair.plow.now == 2
  expect List.filled_by(4, id => pair.plow.tally(id).violations) == [0, 1, 0, 0]

  var calls = List<Call>()
  for way in Way.all {
    for ticks in [-1, 0, 3] { calls.push(:run(way, ticks)) }
  }

  for id in 0..4 {
    for cost in [1, 3] { calls.push(:set_cost(id, cost)) }
  }

  try_every_sequence(pair, calls, 3)
}
