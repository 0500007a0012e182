// One task's state. Its jobs are taken in order, so only the oldest with no outcome is kept.
import ./history { History, has_too_few_hits }
import ./jobs { Job, Outcome, Span, Tally, Task, Time, max_time }
import ./keys
import ./tournament { absent }

// A job waits until it's released, and then competes for the processor until it's settled.
pub type Stage = waiting | ready | running

pub data Slot {
  task: Task,
  history: History,
  job: Job,
  stage: Stage = :waiting,
  tally: Tally = Tally {},
  departed: Departure? = none,
}

// The last job of a task to leave the competition. It's kept so that jobs which are settled at the
// same time appear in each other's reports, whichever is settled first.
pub data Departure { job: Job, time: Time }

pub fn Slot.new(id: Size, task: Task) -> Slot {
  history = History { promise: task.promise }
  Slot { task, history, job: new_job(id, task, history, 0, task.start) }
}

fn new_job(id: Size, task: Task, history: History, number: Int, release: Int) -> Job {
  require 0 <= release <= 2 * max_time

  deadline = release + task.deadline
  Job { task: id, number, release, deadline, remaining: task.cost, spare: history.spare() }
}

// When the job will next be admitted, finish or become hopeless. That doesn't change as time
// passes, until the job is given the processor or loses it.
pub fn Slot.due_at(self, now: Time) -> Int {
  match @stage {
    :waiting => max(now, @job.release)
    :ready => @job.hopeless_at()
    :running => now + @job.remaining
  }
}

pub fn Slot.timer(self, now: Time) -> i128 {
  time = @due_at(now)
  will_compete = @stage == :waiting and time < @job.hopeless_at()
  keys.timer(time, if will_compete { :admit } else { :settle }, @job.task)
}

// A task with a contender ranks before every task without one, so a report needn't visit the rest.
// A rank leaves out the favor, so that switching between jobs changes no rank, which would take
// log n steps. `Scheduler.most_urgent` allows for that.
pub fn Slot.rank(self) -> i128 {
  if @stage != :waiting { return keys.priority(@job, is_favored: false) }
  if @departed is some(departure) { keys.departure(departure.time) } else { absent }
}

// Records the outcome of a job that's finished or hopeless, and moves on to the next job.
pub fn Slot.settle(edit self, now: Time) -> Outcome {
  require @job.number <= @job.release <= now

  // This shows that the counts can't overflow, as `must not panic` needs. It holds because a task
  // releases at most one job in a tick.
  require @tally.hits <= now and @tally.misses <= now and @tally.violations <= now

  claim result.job == old @job and result.time == now and @stage == :waiting
  claim @has_recorded(old self, result)

  job = @job
  @history.record(job.remaining == 0)
  @job = new_job(job.task, @task, @history, job.number + 1, job.release + @task.period)
  if @stage != :waiting { @departed = Departure { job, time: now } }
  @stage = :waiting

  outcome = Outcome { job, time: now, history: @history }
  @tally.hits += Int(outcome.is_hit())
  @tally.misses += Int(not outcome.is_hit())
  @tally.violations += Int(outcome.is_violation())
  outcome
}

// The task's job that wanted the processor in the tick before `now`, if it had one.
pub fn Slot.contender(self, now: Time) -> Job? {
  if @stage != :waiting { return @job }
  if @departed is some(departure) and departure.time == now { departure.job } else { none }
}

// Whether its contender had the tick before `now`, even if that job has just been settled. Of the
// jobs that have just left the competition, that's the one that finished.
pub fn Slot.is_contender_favored(self, now: Time) -> Bool {
  if @stage != :waiting { return @stage == :running }
  @contender(now) is some(job) and job.remaining == 0
}

// Whether the job has wanted any tick so far. The rules of a step say just when this changes.
pub spec fn Slot.has_competed(self) -> Bool { @stage != :waiting }

// Whether its open job had the tick before `now`. A job that's settled doesn't pass its favor on.
pub spec fn Slot.is_open_job_favored(self, now: Time) -> Bool {
  @has_competed() and @is_contender_favored(now)
}

pub spec fn Slot.is_sound(self, now: Int) -> Bool {
  @history.promise == @task.promise
    and @job.spare == @history.spare()
    and 0 <= @job.number <= @job.release <= 2 * max_time
    and @job.deadline == @job.release + @task.deadline
    and @tally.hits >= 0
    and @tally.misses >= 0
    and @tally.hits + @tally.misses == @job.number
    and 0 <= @tally.violations <= @job.number
    and (if @departed is some(last) { last.time <= now and last.job.task == @job.task })
    and match @stage {
      :waiting => @job.remaining > 0
      :ready => @job.remaining > 0 and @job.release <= now <= @job.deadline - @job.remaining + 1
      :running => @job.release <= now <= @job.deadline - @job.remaining
    }
}

// The task has a clean record, and its first job is untouched.
pub spec fn Slot.is_new(self, task: Task) -> Bool {
  @task == task
    and @history == History { promise: task.promise, bits: u64.max_value() }
    and @tally == Tally {}
    and @job.number == 0
    and @job.release == task.start
    and @job.remaining == task.cost
    and @contender(0) is none
}

// The job has been given some ticks, and the task's record is as it was.
pub spec fn Slot.has_worked(self, before: Slot, ticks: Int) -> Bool {
  @task == before.task
    and @history == before.history
    and @tally == before.tally
    and @job.remaining == before.job.remaining - ticks
    and Job { ..@job, remaining: before.job.remaining } == before.job
}

pub spec fn Slot.has_new_cost(self, before: Slot, cost: Span) -> Bool {
  remaining = if before.has_competed() { before.job.remaining } else { cost }
  self
    == Slot { ..before, task: Task { ..before.task, cost }, job: Job { ..before.job, remaining } }
}

// The job's outcome has been added to the history and the tally, and the next job is untouched.
pub spec fn Slot.has_recorded(self, before: Slot, outcome: Outcome) -> Bool {
  is_hit = before.job.remaining == 0
  is_violation = has_too_few_hits(@history)

  @task == before.task
    and @history == outcome.history
    and @history.follows(before.history, is_hit)
    and @tally.hits == before.tally.hits + Int(is_hit)
    and @tally.misses == before.tally.misses + Int(not is_hit)
    and @tally.violations == before.tally.violations + Int(is_violation)
    and @job.task == before.job.task
    and @job.number == before.job.number + 1
    and @job.release == before.job.release + @task.period
    and @job.deadline == @job.release + @task.deadline
    and @job.remaining == @task.cost
    and @job.spare == @history.spare()
}
