// Compares the scheduler with the model, tick for tick.
import deadlines { Job, Promise, Scheduler, Tally, Task }
import random
import ./model { Broken, Model, Record, Settled }

// Runs the scheduler, and adds what it does to a record in the model's form. The violations come
// from a copy, which is run by `run_until` and not by `step`.
fn run_until(edit plow: Scheduler, until: Int, edit record: Record) {
  var twin = copy plow
  for violation in twin.run_until(until) {
    outcome = violation.outcome
    record.broken.push(Broken {
      job: outcome.job,
      time: outcome.time,
      competing: violation.competing,
    })
  }

  while plow.step(until) is some(event) {
    match event {
      :ran(run) => {
        expect record.ticks.size <= run.start < run.end
        record.ticks.grow_to(run.start, none)
        for tick in 0..run.end - run.start {
          record.ticks.push(Job { ..run.job, remaining: run.job.remaining - tick })
        }
      }
      :settled(outcome) => {
        record.settled.push(Settled {
          job: outcome.job,
          time: outcome.time,
          is_hit: outcome.is_hit(),
        })
      }
    }
  }

  record.ticks.grow_to(plow.now, none)
}

// Time passes, or a task is given a new cost.
type Step = pass(Int) | set_cost(Size, Int)

// Takes each step in both, and compares them after it.
fn expect_agreement(tasks: [Task], steps: [Step]) {
  var plow = Scheduler.new(tasks), record = Record {}, model = Model.new(tasks), until = 0
  for step in steps {
    match step {
      :pass(ticks) => {
        until += ticks
        run_until(edit plow, until, edit record)
        model.run_until(until)
      }
      :set_cost(id, cost) => {
        plow.set_cost(id, cost)
        model.set_cost(id, cost)
      }
    }

    expect record == model.record
  }

  for id in 0..tasks.size {
    expect plow.tally(id) == Tally {
      hits: record.settled.count(each => each.job.task == id and each.is_hit),
      misses: record.settled.count(each => each.job.task == id and not each.is_hit),
      violations: record.broken.count(each => each.job.task == id),
    }
  }
}

// The numbers are small, so that ties are common. Some jobs are too long for their deadlines, and
// some deadlines are longer than their periods.
fn random_task(edit rng: random.Rng, longest_window: Int, longest_period: Int) -> Task {
  window = 1 + rng.below(longest_window)

  Task {
    promise: Promise { hits: 1 + rng.below(window), window },
    period: 1 + rng.below(longest_period),
    cost: 1 + rng.below(5),
    deadline: 1 + rng.below(longest_period + 4),
    start: rng.below(8),
  }
}

test "a few tasks agree with the model, wherever the clock is paused" (seed: u32) {
  var rng = random.new(seed)
  tasks = List.filled_by(rng.below(7), _ => random_task(edit rng, 6, 12))
  expect_agreement(tasks, List.filled_by(12, _ => Step.pass(rng.below(16))))
}

test "tasks whose costs change agree with the model" (seed: u32) {
  var rng = random.new(seed)
  tasks = List.filled_by(1 + rng.below(4), _ => random_task(edit rng, 6, 12))
  steps = List.filled_by(40, _ => match rng.below(2) {
    0 => Step.pass(rng.below(8))
    else => Step.set_cost(rng.below(tasks.size), 1 + rng.below(8))
  })

  expect_agreement(tasks, steps)
}

test "long windows agree with the model, after the word has filled" (seed: u32) {
  var rng = random.new(seed)
  expect_agreement(List.filled_by(3, _ => random_task(edit rng, 64, 4)), [:pass(300)])
}

test "many tasks agree with the model" (seed: u32) {
  var rng = random.new(seed)
  expect_agreement(List.filled_by(20 + rng.below(20), _ => random_task(edit rng, 4, 60)), [
    :pass(120),
  ])
}

test "every pair of tiny tasks agrees with the model" {
  var tasks = List<Task>()
  for (hits, window) in [(1, 1), (1, 2), (2, 3)] {
    for period in 2..=3 {
      for cost in 1..=3 {
        for deadline in [1, 2, 4] {
          tasks.push(Task { promise: Promise { hits, window }, period, cost, deadline })
        }
      }
    }
  }

  for first in tasks {
    for second in tasks { expect_agreement([first, second], [:pass(18)]) }
  }
}

test "a job that a new cost makes hopeless is reported with the last tick's jobs" {
  task = Task.new(Promise { hits: 1, window: 1 }, 4, 2)
  expect_agreement([task, task], [:pass(4), :set_cost(0, 5), :pass(0)])
}
