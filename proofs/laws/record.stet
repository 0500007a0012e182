// A task's history, tally and violations match the jobs that really finished.
import ../../history { Promise, hits_among }
import ../../jobs { Task, Violation }
import ../../slot { Slot }
import ../rules { State }
import ../traces { Change, are_reports_of, leads_to }

// However long the run, a task's word and tally agree with a plain list of which jobs finished.
pub proof fn record_matches_jobs(
  start: State,
  changes: [Change],
  end: State,
  id: Size,
  task: Task,
) {
  require id < start.slots.size and start.slots[id].is_new(task) and leads_to(start, changes, end)
  claim end.slots.size == start.slots.size
  claim is_record_of(end.slots[id], task.promise, finishes(id, changes))

  // No broken promise is hidden, and there's no false alarm: an outcome counts as a violation
  // exactly when too many of its task's latest jobs didn't finish.
  claim if changes.last() is some(last) and finish(id, last) is not none {
    last.breaks_promise() == has_too_many_misses(task.promise, finishes(id, changes))
  }

  if changes.last() is some(last) {
    earlier = changes[..changes.size - 1]
    record_matches_jobs(start, earlier, last.before, id, task)
    change_keeps_record(last, id, task.promise, finishes(id, earlier))
  }
}

// A task gets one report for each violation that its tally gains. A forecast's claims are about the
// tallies, so this is what makes "safe" mean that there will be no report.
pub proof fn reports_match_tally(
  start: State,
  changes: [Change],
  end: State,
  id: Size,
  reports: [Violation],
) {
  require id < start.slots.size and leads_to(start, changes, end)
  require are_reports_of(reports, changes)
  claim end.slots.size == start.slots.size
  claim reports.count(report => report.outcome.job.task == id)
    == end.slots[id].tally.violations - start.slots[id].tally.violations

  if changes.last() is some(last) {
    earlier = reports[..reports.size - Int(last.breaks_promise())]
    reports_match_tally(start, changes[..changes.size - 1], last.before, id, earlier)
  }
}

// If the change settles one of this task's jobs, whether that job got all of its time.
spec fn finish(id: Size, change: Change) -> Bool? {
  outcome = change.outcome() else return none
  if outcome.job.task == id { outcome.job.remaining == 0 } else { none }
}

spec fn finishes(id: Size, changes: [Change]) -> [Bool] {
  last = changes.last() else return []
  with_finish(finishes(id, changes[..changes.size - 1]), id, last)
}

spec fn with_finish(jobs: [Bool], id: Size, change: Change) -> [Bool] {
  if finish(id, change) is some(is_hit) { jobs + [is_hit] } else { jobs }
}

spec fn misses_in_last(count: Int, jobs: [Bool]) -> Int {
  jobs[max(0, jobs.size - max(0, count))..].count(is_hit => not is_hit)
}

spec fn has_too_many_misses(promise: Promise, jobs: [Bool]) -> Bool {
  misses_in_last(promise.window, jobs) > promise.window - promise.hits
}

spec fn count_violations(promise: Promise, jobs: [Bool]) -> Int {
  if jobs.is_empty() { return 0 }
  count_violations(promise, jobs[..jobs.size - 1]) + Int(has_too_many_misses(promise, jobs))
}

// The jobs before a task's first count as hits.
spec fn is_word_of(bits: u64, jobs: [Bool]) -> Bool {
  every age in 0..64 {
    has_bit(bits, age) == (age >= jobs.size or jobs[jobs.size - 1 - age])
  }
}

spec fn is_record_of(slot: Slot, promise: Promise, jobs: [Bool]) -> Bool {
  slot.history.promise == promise
    and is_word_of(slot.history.bits, jobs)
    and slot.job.number == jobs.size
    and slot.tally.hits == jobs.count(is_hit => is_hit)
    and slot.tally.misses == jobs.count(is_hit => not is_hit)
    and slot.tally.violations == count_violations(promise, jobs)
}

proof fn change_keeps_record(change: Change, id: Size, promise: Promise, jobs: [Bool]) {
  require change.keeps_rules() and id < change.before.slots.size
  require is_record_of(change.before.slots[id], promise, jobs)
  claim change.after.slots.size == change.before.slots.size
  claim is_record_of(change.after.slots[id], promise, with_finish(jobs, id, change))
  claim if finish(id, change) is not none {
    change.breaks_promise() == has_too_many_misses(promise, with_finish(jobs, id, change))
  }

  if finish(id, change) is some(is_hit) {
    word_counts_misses(change.after.slots[id].history.bits, jobs + [is_hit], promise.window)
  }
}

proof fn word_counts_misses(bits: u64, jobs: [Bool], count: Int) {
  require is_word_of(bits, jobs) and 0 <= count <= 64
  claim hits_among(bits, count) == count - misses_in_last(count, jobs)

  if count > 0 { word_counts_misses(bits, jobs, count - 1) }
}
