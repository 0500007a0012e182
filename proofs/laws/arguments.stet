// No call refuses an argument that README.md allows. `must not panic` can't say so, since it takes
// each `require` and each range as given.
import ../../history { History, Promise }
import ../../jobs { Job, Outcome, Task }
import ../../scheduler { Scheduler }

pub fn accepts_any_task(promise: Promise, period: Int, cost: Int, deadline: Int, start: Int) {
  require 1 <= period <= 1 << 60 and 1 <= cost <= 1 << 60
  require 1 <= deadline <= 1 << 60 and 0 <= start <= 1 << 60
  claim never panics

  _ = Task { ..Task.new(promise, period, cost), deadline, start }
}

pub fn accepts_any_tasks(tasks: [Task]) -> Scheduler {
  claim never panics

  Scheduler.new(tasks)
}

pub fn accepts_any_call(edit plow: Scheduler, task: Size, cost: Int, until: Int, job: Job) {
  require task < plow.task_count() and 1 <= cost <= 1 << 60 and 0 <= until <= 1 << 60
  claim never panics

  _ = (plow.history(task), plow.tally(task), plow.competing_with(job))
  _ = (plow.forecast(until), plow.headroom(task, cost, until))
  plow.set_cost(task, cost)
  _ = plow.step(until)
  _ = plow.next_violation(until)
  _ = plow.run_until(until)
}

pub fn accepts_any_history(edit history: History, age: Int, is_hit: Bool) {
  require 0 <= age < 64
  claim never panics

  _ = (history.was_hit(age), history.recent_hits(), history.is_broken(), history.spare())
  history.record(is_hit)
}

pub fn accepts_any_record(hits: Int, window: Int, outcome: Outcome) {
  claim never panics

  _ = Promise.of(hits, window)
  _ = (outcome.is_hit(), outcome.is_violation(), outcome.job.hopeless_at())
}
