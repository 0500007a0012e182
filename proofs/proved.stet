// Laws about several calls. This file is only here for its proofs, and users can't import it.
import ./demand { billion, share_of }
import ./future { Route, is_consistent, more_moves_take_longer, tick_is_move }
import ../history { History, Promise, hits_among }
import ../jobs { Job, Outcome, Run, Span, Task, Time }
import ./rules { State, is_open }
import ../scheduler { Scheduler }
import ../slot { Slot }
import ./traces { Change, leads_to }

// A task can miss as many jobs in a row as it's said to have to spare, and no more.
pub fn is_broken_by_misses(start: History, misses: Size) -> Bool {
  require 1 <= misses <= 64
  claim result == (misses > start.spare())

  var later = start
  for missed in 0..misses {
    invariant every jobs in 0..=64 {
      hits_among(later.bits, jobs) == hits_among(start.bits, jobs - missed)
    }

    later.record(false)
  }

  later.is_broken()
}

// A task that's said never to break its promise doesn't, even far past the forecast's limit.
pub fn is_forecast_borne_out(start: Scheduler, task: Size, limit: Time, until: Time) -> Bool {
  require task < start.task_count()
  claim result

  forecast = start.forecast(limit)
  var later = copy start
  _ = later.run_until(until)

  is_kept = later.tally(task).violations == start.tally(task).violations
  if forecast.verdict is :safe and not is_kept { return false }

  cycle = forecast.cycle else return true
  (is_kept or forecast.first_violations[task] is not none)
    and later.history(task).spare() >= cycle.fewest_spare[task]
}

// A new scheduler whose tasks' shares add up to at most 1 is called safe, with any limit.
pub fn is_called_safe(tasks: [Task], limit: Time) -> Bool {
  claim if tasks.sum(task => share_of(task)) <= billion { result }

  Scheduler.new(tasks).forecast(limit).verdict is :safe
}

// No call refuses an argument that README.md allows. `must not panic` can't say so, since it takes
// each `require` and each range as given.
pub fn accepts_any_task(promise: Promise, period: Int, cost: Int, deadline: Int, start: Int) {
  require 1 <= period <= 1 << 60 and 1 <= cost <= 1 << 60
  require 1 <= deadline <= 1 << 60 and 0 <= start <= 1 << 60
  claim never panics

  _ = Task { ..Task.new(promise, period, cost), deadline, start }
}

pub fn accepts_any_tasks(tasks: [Task]) -> Scheduler {
  claim never panics

  Scheduler.new(tasks)
}

pub fn accepts_any_call(edit plow: Scheduler, task: Size, cost: Int, until: Int, job: Job) {
  require task < plow.task_count() and 1 <= cost <= 1 << 60 and 0 <= until <= 1 << 60
  claim never panics

  _ = (plow.history(task), plow.tally(task), plow.competing_with(job))
  _ = (plow.forecast(until), plow.headroom(task, cost, until))
  plow.set_cost(task, cost)
  _ = plow.step(until)
  _ = plow.next_violation(until)
  _ = plow.run_until(until)
}

pub fn accepts_any_history(edit history: History, age: Int, is_hit: Bool) {
  require 0 <= age < 64
  claim never panics

  _ = (history.was_hit(age), history.recent_hits(), history.is_broken(), history.spare())
  history.record(is_hit)
}

pub fn accepts_any_record(hits: Int, window: Int, outcome: Outcome) {
  claim never panics

  _ = Promise.of(hits, window)
  _ = (outcome.is_hit(), outcome.is_violation(), outcome.job.hopeless_at())
}

// An unfinished job loses the processor only to a more urgent one, whatever pauses, outcomes and
// changes of cost come between its run and the next.
pub proof fn tie_never_interrupts(
  first: Change,
  run: Run,
  between: [Change],
  second: Change,
  next: Run,
) {
  require first.is_run(run) and run.end - run.start < run.job.remaining
  require leads_without_run(first.after, between, second.before) and second.is_run(next)
  claim next.start == run.end
  claim next.job.task == run.job.task and next.job.number == run.job.number
    or next.job.spare < run.job.spare
    or next.job.spare == run.job.spare and next.job.deadline < run.job.deadline

  favor_lasts(first.after, between, second.before, run.job.task)
}

spec fn leads_without_run(start: State, changes: [Change], end: State) -> Bool {
  leads_to(start, changes, end)
    and every change in changes { change.cause is not :stepped(some(:ran(_))) }
}

spec fn favors_only(state: State, favorite: Size) -> Bool {
  every id, slot in state.slots { slot.is_open_job_favored(state.now) == (id == favorite) }
}

proof fn favor_lasts(start: State, changes: [Change], end: State, id: Size) {
  require leads_without_run(start, changes, end)
  require id < start.slots.size and favors_only(start, id)
  require start.slots[id].job.release <= start.now and is_open(start.slots[id].job, start.now)
  claim end.now == start.now and end.slots.size == start.slots.size
  claim end.slots[id].job == start.slots[id].job and favors_only(end, id)

  if changes.last() is some(last) {
    favor_lasts(start, changes[..changes.size - 1], last.before, id)
  }
}

// Wherever two callers stop the clock, they give a tick to the same job.
pub proof fn stops_make_no_difference(start: State, one: Route, other: Route, tick: Int) {
  require is_consistent(start) and one.covers(start, tick) and other.covers(start, tick)
  claim one.run.job.task == other.run.job.task and one.run.job.release == other.run.job.release

  tick_is_move(start, one, tick)
  tick_is_move(start, other, tick)
  (first, second) = (one.moves_before(tick), other.moves_before(tick))
  if first != second {
    more_moves_take_longer(start, min(first, second) + 1, max(first, second))
  }
}

// However long the run, a task's word and tally agree with a plain list of which jobs finished.
pub proof fn record_matches_jobs(
  start: State,
  changes: [Change],
  end: State,
  id: Size,
  task: Task,
) {
  require id < start.slots.size and start.slots[id].is_new(task) and leads_to(start, changes, end)
  claim end.slots.size == start.slots.size
  claim is_record_of(end.slots[id], task.promise, finishes(id, changes))

  if changes.last() is some(last) {
    earlier = changes[..changes.size - 1]
    record_matches_jobs(start, earlier, last.before, id, task)
    change_keeps_record(last, id, task.promise, finishes(id, earlier))
  }
}

// No broken promise is hidden, and there's no false alarm: an outcome counts as a violation exactly
// when too many of its task's latest jobs didn't finish.
pub proof fn violations_match_jobs(
  start: State,
  changes: [Change],
  end: State,
  id: Size,
  task: Task,
) {
  require id < start.slots.size and start.slots[id].is_new(task) and leads_to(start, changes, end)
  claim if changes.last() is some(last) and finish(id, last) is not none {
    last.breaks_promise() == has_too_many_misses(task.promise, finishes(id, changes))
  }

  if changes.last() is some(last) {
    earlier = changes[..changes.size - 1]
    record_matches_jobs(start, earlier, last.before, id, task)
    change_keeps_record(last, id, task.promise, finishes(id, earlier))
  }
}

// If the change settles one of this task's jobs, whether that job got all of its time.
spec fn finish(id: Size, change: Change) -> Bool? {
  outcome = change.outcome() else return none
  if outcome.job.task == id { outcome.job.remaining == 0 } else { none }
}

spec fn finishes(id: Size, changes: [Change]) -> [Bool] {
  last = changes.last() else return []
  with_finish(finishes(id, changes[..changes.size - 1]), id, last)
}

spec fn with_finish(jobs: [Bool], id: Size, change: Change) -> [Bool] {
  if finish(id, change) is some(is_hit) { jobs + [is_hit] } else { jobs }
}

spec fn misses_in_last(count: Int, jobs: [Bool]) -> Int {
  jobs[max(0, jobs.size - max(0, count))..].count(is_hit => not is_hit)
}

spec fn has_too_many_misses(promise: Promise, jobs: [Bool]) -> Bool {
  misses_in_last(promise.window, jobs) > promise.window - promise.hits
}

spec fn count_violations(promise: Promise, jobs: [Bool]) -> Int {
  if jobs.is_empty() { return 0 }
  count_violations(promise, jobs[..jobs.size - 1]) + Int(has_too_many_misses(promise, jobs))
}

// The jobs before a task's first count as hits.
spec fn is_word_of(bits: u64, jobs: [Bool]) -> Bool {
  every age in 0..64 {
    has_bit(bits, age) == (age >= jobs.size or jobs[jobs.size - 1 - age])
  }
}

spec fn is_record_of(slot: Slot, promise: Promise, jobs: [Bool]) -> Bool {
  slot.history.promise == promise
    and is_word_of(slot.history.bits, jobs)
    and slot.job.number == jobs.size
    and slot.tally.hits == jobs.count(is_hit => is_hit)
    and slot.tally.misses == jobs.count(is_hit => not is_hit)
    and slot.tally.violations == count_violations(promise, jobs)
}

proof fn change_keeps_record(change: Change, id: Size, promise: Promise, jobs: [Bool]) {
  require change.keeps_rules() and id < change.before.slots.size
  require is_record_of(change.before.slots[id], promise, jobs)
  claim change.after.slots.size == change.before.slots.size
  claim is_record_of(change.after.slots[id], promise, with_finish(jobs, id, change))
  claim if finish(id, change) is not none {
    change.breaks_promise() == has_too_many_misses(promise, with_finish(jobs, id, change))
  }

  if finish(id, change) is some(is_hit) {
    word_counts_misses(change.after.slots[id].history.bits, jobs + [is_hit], promise.window)
  }
}

proof fn word_counts_misses(bits: u64, jobs: [Bool], count: Int) {
  require is_word_of(bits, jobs) and 0 <= count <= 64
  claim hits_among(bits, count) == count - misses_in_last(count, jobs)

  if count > 0 { word_counts_misses(bits, jobs, count - 1) }
}
