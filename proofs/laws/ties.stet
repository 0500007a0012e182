// An exact tie never interrupts a job.
import ../../jobs { Run }
import ../rules { State, is_open }
import ../traces { Change, leads_to }

// An unfinished job loses the processor only to a more urgent one, whatever pauses, outcomes and
// changes of cost come between its run and the next.
pub proof fn tie_never_interrupts(
  first: Change,
  run: Run,
  between: [Change],
  second: Change,
  next: Run,
) {
  require first.is_run(run) and run.end - run.start < run.job.remaining
  require leads_without_run(first.after, between, second.before) and second.is_run(next)
  claim next.start == run.end
  claim next.job.task == run.job.task and next.job.number == run.job.number
    or next.job.spare < run.job.spare
    or next.job.spare == run.job.spare and next.job.deadline < run.job.deadline

  favor_lasts(first.after, between, second.before, run.job.task)
}

spec fn leads_without_run(start: State, changes: [Change], end: State) -> Bool {
  leads_to(start, changes, end)
    and every change in changes { change.cause is not :stepped(some(:ran(_))) }
}

spec fn favors_only(state: State, favorite: Size) -> Bool {
  every id, slot in state.slots { slot.is_open_job_favored(state.now) == (id == favorite) }
}

proof fn favor_lasts(start: State, changes: [Change], end: State, id: Size) {
  require leads_without_run(start, changes, end)
  require id < start.slots.size and favors_only(start, id)
  require start.slots[id].job.release <= start.now and is_open(start.slots[id].job, start.now)
  claim end.now == start.now and end.slots.size == start.slots.size
  claim end.slots[id].job == start.slots[id].job and favors_only(end, id)

  if changes.last() is some(last) {
    favor_lasts(start, changes[..changes.size - 1], last.before, id)
  }
}
