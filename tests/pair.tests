// Keeps a scheduler and the model in step. Each method makes its call on both, and compares the
// answers and the states that are left.
import deadlines { Event, Job, Scheduler, Task }
import ./model { Model, Settled }

pub type Pair { pub readonly plow: Scheduler, pub readonly model: Model }

pub fn Pair.new(tasks: [Task]) -> Pair {
  plow = Scheduler.new(tasks)
  expect plow.task_count() == tasks.size
  Pair { plow, model: Model.new(tasks) }
}

pub fn Pair.set_cost(edit self, id: Size, cost: Int) {
  @plow.set_cost(id, cost)
  @model.set_cost(id, cost)
  @expect_same_state()
}

pub fn Pair.run_until(edit self, until: Int) {
  expect @plow.run_until(until) == @model.run_until(until)
  @expect_same_state()
}

// Returns whether there was a violation.
pub fn Pair.next_violation(edit self, until: Int) -> Bool {
  violation = @plow.next_violation(until)
  expect violation == @model.next_violation(until)
  @expect_same_state()
  violation is not none
}

// Returns whether there was an event. The scheduler may end a run where it likes, so the model
// follows its clock, and mustn't find an outcome on the way.
pub fn Pair.step(edit self, until: Int) -> Bool {
  start = @model.now
  event = @plow.step(until)
  expect @plow.now <= max(start, until)
  for time in start..@plow.now {
    expect @model.settle_job() is none
    expect @model.tick() == job_at(time, event)
  }

  match event {
    some(:ran(run)) => expect start <= run.start < run.end == @plow.now
    some(:settled(outcome)) => {
      expect @model.settle_job() == Settled {
        outcome,
        is_hit: outcome.is_hit(),
        is_violation: outcome.is_violation(),
        competing: @plow.competing_with(outcome.job),
      }
    }
    none => expect @model.settle_job() is none and @plow.now >= until
  }

  @expect_same_state()
  event is not none
}

// The job that an event gave a tick to, as it was before that tick.
fn job_at(time: Int, event: Event?) -> Job? {
  some(:ran(run)) = event else return none
  if time < run.start { return none }
  Job { ..run.job, remaining: run.job.remaining - (time - run.start) }
}

pub fn Pair.expect_same_state(self) {
  expect @plow.now == @model.now
  for id in 0..@plow.task_count() {
    expect @plow.history(id) == @model.history(id)
    expect @plow.tally(id) == @model.tally(id)
  }

  // No task has this job, so none is left out of the list.
  stranger = Job { task: 0, number: -1, release: 0, deadline: 0, remaining: 0, spare: 0 }
  expect @plow.competing_with(stranger) == @model.queue
}

// The calls that can move the clock.
pub type Way = run_until | next_violation | step

// Lets some ticks pass, by calling until there's nothing more to return.
pub fn Pair.pass(edit self, way: Way, ticks: Int) {
  until = @model.now + ticks
  match way {
    :run_until => @run_until(until)
    :next_violation => while @next_violation(until) {}
    :step => while @step(until) {}
  }
}

// One call, which may leave outcomes still to come. Its ticks are counted from now, and may be
// negative.
pub type Call = run(Way, Int) | set_cost(Size, Int)

pub fn Pair.make_call(edit self, call: Call) {
  match call {
    :run(way, ticks) => {
      until = max(0, @model.now + ticks)
      match way {
        :run_until => @run_until(until)
        :next_violation => _ = @next_violation(until)
        :step => _ = @step(until)
      }
    }
    :set_cost(id, cost) => @set_cost(id, cost)
  }
}
