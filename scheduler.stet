// Simulates one processor that any job can be preempted from. Time jumps from each event to the
// next, so the work depends on the number of jobs and not on the number of ticks.
import ./history { History, hits_among }
import ./jobs { Event, Job, Outcome, Run, Span, Tally, Task, Time, Violation }
import ./keys
import ./slot { Slot }
import ./tournament { Tournament, absent }

pub type Scheduler {
  pub readonly now: Time,
  slots: List<Slot>,
  ready: Tournament,   // The priority of each job that's competing.
  timers: Tournament,  // The next thing that will happen to each task's job.
  running: Size?,      // The task that last had the processor, until its job is settled.
}
  claim @ready.entrants() == @slots.size and @timers.entrants() == @slots.size
  claim if @running is some(id) { id < @slots.size }
  claim every id, slot in @slots { slot.job.task == id and slot.is_sound(@now) }
  claim every id, slot in @slots { (slot.stage == :running) == (@running == id) }
  claim every id, slot in @slots { @timers.key(id) == slot.timer(@now) }
  claim every id, slot in @slots {
    @ready.key(id) == if slot.stage == :waiting { absent } else { keys.priority(slot.job) }
  }

pub fn Scheduler.new(tasks: [Task]) -> Scheduler {
  var slots = List<Slot>(), timers = Tournament.new(tasks.size)
  for id, task in tasks {
    invariant slots.size == id and timers.entrants() == tasks.size
    invariant every at, slot in slots {
      slot.job.task == at
        and slot.is_sound(0)
        and slot.stage == :waiting
        and timers.key(at) == slot.timer(0)
    }

    slot = Slot.new(id, task)
    timers.set(id, slot.timer(0))
    slots.push(slot)
  }

  Scheduler { now: 0, slots, ready: Tournament.new(tasks.size), timers, running: none }
}

pub fn Scheduler.task_count(self) -> Size { @slots.size }

pub fn Scheduler.history(self, task: Size) -> History {
  require task < @task_count()

  @slots[task].history
}

pub fn Scheduler.tally(self, task: Size) -> Tally {
  require task < @task_count()

  @slots[task].tally
}

// Changes how long a task's jobs take, as in a burst of overload. A job that has already competed
// for the processor keeps its cost.
pub fn Scheduler.set_cost(edit self, task: Size, cost: Span) {
  require task < @task_count()

  edit slot = @slots[task]
  slot.task.cost = cost
  if slot.stage != :waiting { return }

  slot.job.remaining = cost
  @timers.set(task, slot.timer(@now))
}

// Runs the tasks up to a time, and reports each promise that's broken on the way. A report takes a
// look at every task, so use `step` where there are many of both.
pub fn Scheduler.run_until(edit self, until: Time) -> List<Violation> {
  var violations = List<Violation>()
  while @step(until) is some(event) {
    if event is :settled(outcome) and outcome.is_violation() {
      violations.push(Violation { outcome, competing: @competing_with(outcome.job) })
    }
  }

  violations
}

// The other jobs that wanted the processor in the tick before `now`, most urgent first. So unless
// `job` had that tick, the first of them did.
pub fn Scheduler.competing_with(self, job: Job) -> List<Job> {
  var others = @slots.filter_map(slot => slot.contender(@now))
  others.retain(other => other.task != job.task or other.number != job.number)
  others.sort_by(other => keys.priority(other))
  others
}

// Returns the next event, or none once the clock has reached `until` and every outcome up to then
// has been returned. A job that keeps the processor may have its time split over several runs.
pub fn Scheduler.step(edit self, until: Time) -> Event? {
  loop {
    invariant @ready.entrants() == @slots.size and @timers.entrants() == @slots.size
    invariant every id, slot in @slots { slot.job.task == id and slot.is_sound(@now) }

    timer = @timers.lowest()
    prove timer == absent
      or keys.task_of(timer) < @slots.size and timer == @slots[keys.task_of(timer)].timer(@now)
    prove every slot in @slots { @now <= keys.time_of(timer) <= slot.due_at(@now) }
    if timer < keys.timer(@now, :admit, 0) { return :settled(@settle(keys.task_of(timer))) }

    // Jobs are admitted only when time is about to pass, which `competing_with` relies on.
    if @now >= until { return none }

    if keys.time_of(timer) == @now {
      @admit(keys.task_of(timer))
    } else if @ready.lowest() != absent {
      id = keys.task_of(@ready.lowest())
      if @running != id { @switch_to(id) }
      return :ran(@run(id, min(until, keys.time_of(@timers.lowest()))))
    } else {
      @now = min(until, keys.time_of(timer))
    }
  }
}

fn Scheduler.admit(edit self, id: Size) {
  proved require id < @slots.size and @slots[id].stage == :waiting
  proved require @slots[id].job.release <= @now < @slots[id].job.hopeless_at()

  edit slot = @slots[id]
  slot.stage = :ready
  @ready.set(id, keys.priority(slot.job))
  @timers.set(id, slot.timer(@now))
}

fn Scheduler.switch_to(edit self, id: Size) {
  proved require id < @slots.size and @slots[id].stage == :ready
  proved require every slot in @slots { slot.due_at(@now) > @now }

  if replace(edit @running, id) is some(preempted) {
    @slots[preempted].stage = :ready
    @timers.set(preempted, @slots[preempted].timer(@now))
  }

  @slots[id].stage = :running
  @timers.set(id, @slots[id].timer(@now))
}

fn Scheduler.run(edit self, id: Size, end: Time) -> Run {
  proved require @running == id and @now < end
  proved require every slot in @slots { end <= slot.due_at(@now) }

  run = Run { job: @slots[id].job, start: @now, end }
  @slots[id].job.remaining -= end - @now
  @now = end
  run
}

fn Scheduler.settle(edit self, id: Size) -> Outcome {
  proved require id < @slots.size and @slots[id].job.release <= @now

  outcome = @slots[id].settle(@now)
  if @running == id { @running = none }
  @ready.set(id, absent)
  @timers.set(id, @slots[id].timer(@now))
  outcome
}
