// Simulates one processor that any job can be preempted from. Time jumps from each event to the
// next, so the work depends on the number of jobs and not on the number of ticks.
part forecast, headroom, light, mark, trial, proofs/trial

import ./history { History, Spare }
import ./jobs { Event, Job, Outcome, Run, Span, Tally, Task, Time, Violation, max_time }
import ./keys
import ./slot { Slot }
import ./tournament { Tournament }

// Only the claims and their proofs use these.
import ./proofs/demand {
  billion, is_light_load, light_cost_is_safe, light_load_is_safe, load_of, share_of,
}
import ./proofs/future { always_spares, is_safe, is_safe_with, never_breaks }
import ./proofs/moves {
  Place, fewest_spare_in, is_consistent, is_reached, moves_in_step, places_after, step_makes_moves,
  violations_in,
}
import ./proofs/repeats { repeat_shows_all }
import ./proofs/rules { State, all_have_competed, has_same_work, is_open, is_right_step }
import ./proofs/traces { Cause, Change, are_reports_of, leads_to, traces_join }

pub type Scheduler {
  pub readonly now: Time,
  slots: List<Slot>,
  ranks: Tournament,   // The priority of each task's competing job, or else when its last one left.
  timers: Tournament,  // The next thing that will happen to each task's job.
  running: Size?,      // The task whose open job had the last tick, and so is favored.

  // Whether any job has competed or been settled. It saves `is_as_new` a visit to every task.
  has_begun: Bool = false,

  // Every step and change of cost so far.
  trace: ProofOnly<List<Change>> = proof_only([]),
}
  // Whatever a caller does, the state only changes by the rules.
  claim every pub method { @has_come_from(old self) }

  claim @ranks.entrants() == @slots.size and @timers.entrants() == @slots.size
  claim if @running is some(id) { id < @slots.size }
  claim every id, slot in @slots { slot.job.task == id and slot.is_sound(@now) }
  claim every id, slot in @slots { (slot.stage == :running) == (@running == id) }
  claim every id, slot in @slots { @timers.key(id) == slot.timer(@now) }
  claim every id, slot in @slots { @ranks.key(id) == slot.rank() }
  claim if @has_begun {
    any slot in @slots { slot.has_competed() or slot.job.number > 0 }
  } else {
    every slot in @slots { slot.is_new(slot.task) }
  }

pub fn Scheduler.new(tasks: [Task]) -> Scheduler {
  claim result.trace.is_empty()
  claim result.now == 0 and result.slots.size == tasks.size
  claim every id, slot in result.slots { slot.is_new(tasks[id]) }

  var slots = List<Slot>(), timers = Tournament.new(tasks.size)
  for id, task in tasks {
    slot = Slot.new(id, task)
    timers.set(id, slot.timer(0))
    slots.push(slot)
  }

  Scheduler { now: 0, slots, ranks: Tournament.new(tasks.size), timers, running: none }
}

pub fn Scheduler.task_count(self) -> Size {
  claim result == @slots.size

  @slots.size
}

pub fn Scheduler.history(self, task: Size) -> History {
  require task < @task_count()
  claim result == @slots[task].history

  @slots[task].history
}

pub fn Scheduler.tally(self, task: Size) -> Tally {
  require task < @task_count()
  claim result == @slots[task].tally

  @slots[task].tally
}

// Changes how long a task's jobs take, as in a burst of overload. A job that has already competed
// for the processor keeps its cost.
pub fn Scheduler.set_cost(edit self, task: Size, cost: Span) {
  require task < @task_count()
  claim @trace == @trace_from(old self, :new_cost(task, cost))

  edit slot = @slots[task]
  slot.task.cost = cost
  if slot.stage == :waiting {
    slot.job.remaining = cost
    @timers.set(task, slot.timer(@now))
  }

  @trace = proof_only(@trace_from(old self, :new_cost(task, cost)))
}

// Runs the tasks up to a time, and reports each promise that's broken on the way. A report may list
// every task, so use `next_violation` where there are many of both.
pub fn Scheduler.run_until(edit self, until: Time) -> List<Violation> {
  claim terminates
  claim @now == max(old @now, until) and @slots.size == old @slots.size
  claim @state().has_nothing_due(@now)

  // It does nothing but take steps, and returns a report of each one that breaks a promise.
  claim @has_only_stepped_since(old self)
  claim are_reports_of(result, @changes_since(old self))

  var violations = List<Violation>()
  while @next_violation(until) is some(violation) {
    decreases @events_left()
    invariant @has_come_from(old self) and @has_only_stepped_since(old self)

    // Each promise that's been broken so far has its report.
    invariant are_reports_of(violations, @changes_since(old self))

    violations.push(violation)
  }

  violations
}

// Runs the tasks until a promise is broken, or returns none if they reach `until` first.
pub fn Scheduler.next_violation(edit self, until: Time) -> Violation? {
  claim terminates
  claim if result is not none { @events_left() < (old self).events_left() }
  claim old @now <= @now <= max(old @now, until) and @slots.size == old @slots.size
  claim @has_only_stepped_since(old self)

  // It stops right at the violation, before any other outcome.
  claim if result is some(violation) {
    @trace.last() is some(last)
      and last.is_reported_by(violation)
      and violation.outcome.time == @now
  } else {
    @now >= until and @state().has_nothing_due(@now)
  }

  // No violation is passed over.
  claim are_reports_of(
    if result is some(violation) { [violation] } else { [] },
    @changes_since(old self),
  )

  while @step(until) is some(event) {
    decreases @events_left()
    invariant @has_come_from(old self) and @has_only_stepped_since(old self)

    // No promise has been broken so far.
    invariant are_reports_of([], @changes_since(old self))

    if event is :settled(outcome) and outcome.is_violation() {
      return Violation { outcome, competing: @competing_with(outcome.job) }
    }
  }

  none
}

// The other jobs that wanted the processor in the tick before `now`, most urgent first. So unless
// `job` had that tick, the first of them did.
pub fn Scheduler.competing_with(self, job: Job) -> List<Job> {
  claim @state().lists_competitors(job, result)

  var others = @contenders()
  own = others.find_where(other => other.task == job.task and other.number == job.number)
  if own is some(at) { _ = others.swap_remove(at) }
  others.sort_by(other => keys.priority(other, @slots[other.task].is_contender_favored(@now)))
  others
}

// The jobs that wanted the processor in the tick before `now`, in no particular order.
fn Scheduler.contenders(self) -> List<Job> {
  claim every job in result {
    job.task < @slots.size and @slots[job.task].contender(@now) == job
  }

  claim every slot in @slots {
    if slot.contender(@now) is some(job) { result.has(job) }
  }

  claim result.all_distinct(job => job.task)

  ids = @ranks.entrants_up_to(keys.departure(@now))
  prove every id, slot in @slots { (slot.contender(@now) is not none) == ids.has(id) }
  prove ids.all_distinct(id => id)
  ids.map(id => @slots[id].contender(@now) else panic("only a contender ranks this early"))
}

// Returns the next event, or none once the clock has reached `until` and every outcome up to then
// has been returned. A job that keeps the processor may have its time split over several runs.
pub fn Scheduler.step(edit self, until: Time) -> Event? {
  claim never allocates
  claim terminates
  claim if result is not none { @events_left() < (old self).events_left() }
  claim @slots.size == old @slots.size and old @now <= @now <= max(old @now, until)
  claim if result is none { @now >= until and @state().has_nothing_due(@now) }
  claim is_right_step((old self).state(), result, @state())
  claim @trace == @trace_from(old self, :stepped(result))

  event = @next_event(until)
  @trace = proof_only(@trace_from(old self, :stepped(event)))
  event
}

fn Scheduler.next_event(edit self, until: Time) -> Event? {
  claim if result is not none { @events_left() < (old self).events_left() }
  claim @slots.size == old @slots.size and old @now <= @now <= max(old @now, until)
  claim if result is none { @now >= until }
  claim is_right_step((old self).state(), result, @state())

  @wait_for_work(until)
  if @next_to_settle() is some(id) { return :settled(@settle(id)) }
  if @now >= until { return none }

  id = @most_urgent()
  if @running != id { @switch_to(id) }
  :ran(@run(id, min(until, @next_due())))
}

// Admits the jobs that have been released, and skips idle time, until there's a job to settle or to
// run. Jobs are admitted only when time is about to pass, which `competing_with` relies on.
fn Scheduler.wait_for_work(edit self, until: Time) {
  claim has_same_work(@slots, old @slots) and old @now <= @now <= max(old @now, until)
  claim every slot in @slots { @now <= max(old @now, slot.job.release) }
  claim if @next_to_settle() is not none or @now >= until {
    @slots == old @slots
  } else {
    @next_due() > @now and @has_competition()
  }

  while @now < until and @next_to_settle() is none {
    decreases (until - @now, count_waiting(@slots))
    invariant @slots == old @slots
      or @now < until and @state().has_nothing_due(@now) and @has_competition()

    if @next_due() == @now {
      @admit(keys.task_of(@timers.lowest()))
    } else if not @has_competition() {
      @now = min(until, @next_due())
    } else {
      return
    }
  }
}

// The time of the earliest timer. With no tasks, it's later than any time.
fn Scheduler.next_due(self) -> Int {
  claim result >= @now and every slot in @slots { result <= slot.due_at(@now) }

  keys.time_of(@timers.lowest())
}

// A task whose job has finished or is hopeless.
fn Scheduler.next_to_settle(self) -> Size? {
  claim if result is some(id) {
    id < @slots.size
      and @slots[id].job.release <= @now
      and not is_open(@slots[id].job, @now)
      and every earlier in 0..id { is_open(@slots[earlier].job, @now) }
  } else {
    every slot in @slots { is_open(slot.job, @now) }
  }

  timer = @timers.lowest()
  if timer < keys.timer(@now, :admit, 0) { keys.task_of(timer) } else { none }
}

// Whether any job is competing for the processor.
fn Scheduler.has_competition(self) -> Bool { @ranks.lowest() < keys.departure(max_time) }

fn Scheduler.most_urgent(self) -> Size {
  require @has_competition()
  claim result < @slots.size and @slots[result].stage != :waiting
  claim every slot in @slots {
    slot.stage == :waiting or @state().prefers(@slots[result], slot)
  }

  lowest = @ranks.lowest()
  first = keys.task_of(lowest)

  // The ranks leave out the favor, so a job that has it and isn't first is compared again, with it.
  if @running is some(id) and id != first {
    if keys.priority(@slots[id].job, is_favored: true) < lowest { return id }
  }

  first
}

fn Scheduler.admit(edit self, id: Size) {
  require id < @slots.size and @slots[id].stage == :waiting
  require @slots[id].job.release <= @now < @slots[id].job.hopeless_at()
  claim has_same_work(@slots, old @slots) and @now == old @now
  claim count_waiting(@slots) == count_waiting(old @slots) - 1 and @has_competition()

  @has_begun = true
  edit slot = @slots[id]
  slot.stage = :ready
  @ranks.set(id, slot.rank())
  @timers.set(id, slot.timer(@now))
}

fn Scheduler.switch_to(edit self, id: Size) {
  require id < @slots.size and @slots[id].stage == :ready
  require @next_due() > @now
  claim has_same_work(@slots, old @slots) and @running == id and @next_due() > @now
  claim every at, slot in @slots {
    (slot.stage == :waiting) == ((old @slots)[at].stage == :waiting)
  }

  if replace(edit @running, id) is some(preempted) {
    @slots[preempted].stage = :ready
    @timers.set(preempted, @slots[preempted].timer(@now))
  }

  @slots[id].stage = :running
  @timers.set(id, @slots[id].timer(@now))
}

fn Scheduler.run(edit self, id: Size, end: Time) -> Run {
  require @running == id and @now < end <= @next_due()
  claim all_have_competed(@state())

  run = Run { job: @slots[id].job, start: @now, end }
  @slots[id].job.remaining -= end - @now
  @now = end
  run
}

fn Scheduler.settle(edit self, id: Size) -> Outcome {
  require @next_to_settle() == id

  // `next_event` claims these too. Without this half done first, its proof takes a long search.
  claim is_right_step((old self).state(), :settled(result), @state())
  claim @events_left() < (old self).events_left()

  @has_begun = true
  outcome = @slots[id].settle(@now)
  if @running == id { @running = none }
  @ranks.set(id, @slots[id].rank())
  @timers.set(id, @slots[id].timer(@now))
  outcome
}

spec fn Scheduler.state(self) -> State { State { now: @now, slots: @slots } }

// The trace that this scheduler should have, if one change has made it from an earlier one.
spec fn Scheduler.trace_from(self, earlier: Scheduler, cause: Cause) -> [Change] {
  earlier.trace + [Change { before: earlier.state(), cause, after: @state() }]
}

spec fn Scheduler.changes_since(self, earlier: Scheduler) -> [Change] {
  @trace[min(earlier.trace.size, @trace.size)..]
}

// The trace has only grown, and its new changes account for all that's different.
spec fn Scheduler.has_come_from(self, earlier: Scheduler) -> Bool {
  earlier.trace.is_prefix_of(@trace)
    and leads_to(earlier.state(), @changes_since(earlier), @state())
}

spec fn Scheduler.has_only_stepped_since(self, earlier: Scheduler) -> Bool {
  every change in @changes_since(earlier) { change.cause is :stepped(_) }
}

// What holds across each of two calls holds across both, and so across any number.
proof fn calls_join(first: Scheduler, second: Scheduler, third: Scheduler) {
  about second.has_come_from(first), third.has_come_from(second)

  require second.has_come_from(first) and third.has_come_from(second)

  claim third.has_come_from(first)
  claim third.changes_since(first) == second.changes_since(first) + third.changes_since(second)

  traces_join(
    first.state(),
    second.changes_since(first),
    second.state(),
    third.changes_since(second),
    third.state(),
  )
}

// A limit on the events still to come. Each run uses up a tick, and each outcome moves a task on to
// a later release.
spec fn Scheduler.events_left(self) -> Int {
  claim result >= 0

  max_time - @now + @slots.sum(slot => 3 * max_time - slot.job.release)
}

spec fn count_waiting(slots: [Slot]) -> Int {
  claim result >= 0

  slots.count(slot => slot.stage == :waiting)
}
