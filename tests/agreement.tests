// Compares the scheduler with the model, tick for tick.
import deadlines { Event, Job, Promise, Scheduler, Task }
import random
import ./examples { crowded_moment, task }
import ./model { Model, Settled }

// Each method makes its call on both, and compares the answers and the states that are left.
type Pair { plow: Scheduler, model: Model }

fn Pair.new(tasks: [Task]) -> Pair {
  plow = Scheduler.new(tasks)
  expect plow.task_count() == tasks.size
  Pair { plow, model: Model.new(tasks) }
}

fn Pair.set_cost(edit self, id: Size, cost: Int) {
  @plow.set_cost(id, cost)
  @model.set_cost(id, cost)
  @expect_same_state()
}

fn Pair.run_until(edit self, until: Int) {
  expect @plow.run_until(until) == @model.run_until(until)
  @expect_same_state()
}

// Returns whether there was a violation.
fn Pair.next_violation(edit self, until: Int) -> Bool {
  violation = @plow.next_violation(until)
  expect violation == @model.next_violation(until)
  @expect_same_state()
  violation is not none
}

// Returns whether there was an event. The scheduler may end a run where it likes, so the model
// follows its clock, and mustn't find an outcome on the way.
fn Pair.step(edit self, until: Int) -> Bool {
  start = @model.now
  event = @plow.step(until)
  expect @plow.now <= max(start, until)
  for time in start..@plow.now {
    expect @model.settle_job() is none
    expect @model.tick() == job_at(time, event)
  }

  match event {
    some(:ran(run)) => expect start <= run.start < run.end == @plow.now
    some(:settled(outcome)) => {
      expect @model.settle_job() == Settled {
        outcome,
        is_hit: outcome.is_hit(),
        is_violation: outcome.is_violation(),
        competing: @plow.competing_with(outcome.job),
      }
    }
    none => expect @model.settle_job() is none and @plow.now >= until
  }

  @expect_same_state()
  event is not none
}

// The job that an event gave a tick to, as it was before that tick.
fn job_at(time: Int, event: Event?) -> Job? {
  some(:ran(run)) = event else return none
  if time < run.start { return none }
  Job { ..run.job, remaining: run.job.remaining - (time - run.start) }
}

fn Pair.expect_same_state(self) {
  expect @plow.now == @model.now
  for id in 0..@plow.task_count() {
    expect @plow.history(id) == @model.history(id)
    expect @plow.tally(id) == @model.tally(id)
  }

  // No task has this job, so none is left out of the list.
  stranger = Job { task: 0, number: -1, release: 0, deadline: 0, remaining: 0, spare: 0 }
  expect @plow.competing_with(stranger) == @model.queue
}

// The calls that can move the clock.
type Way = run_until | next_violation | step

// Calls until there's nothing more to return.
fn Pair.finish(edit self, way: Way, until: Int) {
  match way {
    :run_until => @run_until(until)
    :next_violation => while @next_violation(until) {}
    :step => while @step(until) {}
  }
}

// Time passes, or a task is given a new cost.
type Step = pass(Int) | set_cost(Size, Int)

// Takes the steps once for each way of moving the clock.
fn expect_agreement(tasks: [Task], steps: [Step]) {
  for way in Way.all {
    var pair = Pair.new(tasks)
    for step in steps {
      match step {
        :pass(ticks) => pair.finish(way, pair.model.now + ticks)
        :set_cost(id, cost) => pair.set_cost(id, cost)
      }
    }
  }
}

// The numbers are small, so that ties are common. Some jobs are too long for their deadlines, and
// some deadlines are longer than their periods.
fn random_task(edit rng: random.Rng, longest_window: Int, longest_period: Int) -> Task {
  window = 1 + rng.below(longest_window)

  Task {
    promise: Promise { hits: 1 + rng.below(window), window },
    period: 1 + rng.below(longest_period),
    cost: 1 + rng.below(5),
    deadline: 1 + rng.below(longest_period + 4),
    start: rng.below(8),
  }
}

test "a few tasks agree with the model, wherever the clock is paused" (seed: u32) {
  var rng = random.new(seed)
  tasks = List.filled_by(rng.below(7), _ => random_task(edit rng, 6, 12))
  expect_agreement(tasks, List.filled_by(12, _ => Step.pass(rng.below(16))))
}

test "tasks whose costs change agree with the model" (seed: u32) {
  var rng = random.new(seed)
  tasks = List.filled_by(1 + rng.below(4), _ => random_task(edit rng, 6, 12))
  steps = List.filled_by(40, _ => match rng.below(2) {
    0 => Step.pass(rng.below(8))
    else => Step.set_cost(rng.below(tasks.size), 1 + rng.below(8))
  })

  expect_agreement(tasks, steps)
}

test "long windows agree with the model, after the word has filled" (seed: u32) {
  var rng = random.new(seed)
  expect_agreement(List.filled_by(3, _ => random_task(edit rng, 64, 4)), [:pass(300)])
}

test "many tasks agree with the model" (seed: u32) {
  var rng = random.new(seed)
  expect_agreement(List.filled_by(20 + rng.below(20), _ => random_task(edit rng, 4, 60)), [
    :pass(120),
  ])
}

test "long lists of competing jobs agree with the model" {
  var rng = random.new(1)
  expect_agreement(List.filled_by(200, _ => random_task(edit rng, 4, 60)), [:pass(12)])
}

test "every pair of tiny tasks agrees with the model" {
  var tasks = List<Task>()
  for (hits, window) in [(1, 1), (1, 2), (2, 3)] {
    for period in 2..=3 {
      for cost in 1..=3 {
        for deadline in [1, 2, 4] {
          tasks.push(Task { promise: Promise { hits, window }, period, cost, deadline })
        }
      }
    }
  }

  for first in tasks {
    for second in tasks { expect_agreement([first, second], [:pass(18)]) }
  }
}

test "a job that a new cost makes hopeless is reported with the last tick's jobs" {
  expect_agreement(List.filled(2, task(1, 1, 4, 2)), [:pass(4), :set_cost(0, 5), :pass(0)])
}

// One call, which may leave outcomes still to come. Its ticks are counted from now, and may be
// negative.
type Call = run(Way, Int) | set_cost(Size, Int)

fn Pair.make_call(edit self, call: Call) {
  match call {
    :run(way, ticks) => {
      until = max(0, @model.now + ticks)
      match way {
        :run_until => @run_until(until)
        :next_violation => _ = @next_violation(until)
        :step => _ = @step(until)
      }
    }
    :set_cost(id, cost) => @set_cost(id, cost)
  }
}

test "a caller may stop after any call, and go on by any other" (seed: u32) {
  var rng = random.new(seed)
  tasks = List.filled_by(1 + rng.below(6), _ => random_task(edit rng, 3, 5))
  var pair = Pair.new(tasks)
  for _ in 0..150 {
    ticks = rng.below(9) - 2
    pair.make_call(match rng.below(8) {
      0 => :run(:run_until, ticks)
      1..=3 => :run(:next_violation, ticks)
      4..=5 => :run(:step, ticks)
      else => :set_cost(rng.below(tasks.size), 1 + rng.below(8))
    })
  }
}

test "asking for a forecast or a headroom changes no later answer" (seed: u32) {
  var rng = random.new(seed)
  tasks = List.filled_by(1 + rng.below(4), _ => random_task(edit rng, 3, 5))
  var pair = Pair.new(tasks)
  while pair.step(20) {
    _ = pair.plow.forecast(rng.below(60))
    _ = pair.plow.headroom(rng.below(tasks.size), 8, rng.below(60))
    pair.expect_same_state()
  }
}

fn try_every_sequence(pair: Pair, calls: [Call], length: Int) {
  if length == 0 {
    var rest = copy pair
    rest.run_until(rest.model.now + 6)
    return
  }

  for call in calls {
    var next = copy pair
    next.make_call(call)
    try_every_sequence(next, calls, length - 1)
  }
}

test "any three calls agree with the model, between outcomes that come at the same time" {
  var pair = Pair.new(crowded_moment())
  expect pair.next_violation(9) and pair.plow.now == 2
  expect List.filled_by(4, id => pair.plow.tally(id).violations) == [0, 1, 0, 0]

  var calls = List<Call>()
  for way in Way.all {
    for ticks in [-1, 0, 3] { calls.push(:run(way, ticks)) }
  }

  for id in 0..4 {
    for cost in [1, 3] { calls.push(:set_cost(id, cost)) }
  }

  try_every_sequence(pair, calls, 3)
}
