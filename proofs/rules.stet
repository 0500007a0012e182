// The scheduling rules, as what one step may do.
import ../jobs { Event, Job, Outcome, Run, Span, Time }
import ../slot { Slot }

// All that the rules need to know of a scheduler. Its queues are only an index of this.
pub spec data State { now: Time, slots: List<Slot> }

pub spec fn is_right_step(before: State, event: Event?, after: State) -> Bool {
  match event {
    some(:ran(run)) => is_right_run(before, run, after) and all_have_competed(after)
    some(:settled(outcome)) =>
      is_right_outcome(before, outcome, after) and none_has_competed(before, after)
    none => is_right_pause(before, after) and none_has_competed(before, after)
  }
}

// Only the task's cost and its waiting job can change, so no outcome is lost or made up.
pub spec fn is_right_cost_change(before: State, task: Size, cost: Span, after: State) -> Bool {
  after.now == before.now
    and after.slots.size == before.slots.size
    and every id, slot in after.slots {
      if id == task { slot.has_new_cost(before.slots[id], cost) } else { slot == before.slots[id] }
    }
}

spec fn is_right_run(before: State, run: Run, after: State) -> Bool {
  Run { job, start, end } = run

  // Only a job that's been released and can still finish is given time, and no more than it needs.
  can_use_time = before.has_job(job)
    and job.release <= start < end
    and end <= start + job.remaining <= job.deadline

  // No job that's released before the run ends is more urgent.
  is_most_urgent = before.has_job(job) and every slot in before.slots {
    if slot.job.release < end { before.prefers(before.slots[job.task], slot) }
  }

  // The run doesn't go past the first moment at which another job can no longer finish.
  delays_no_miss = every id, slot in before.slots { id == job.task or is_open(slot.job, end - 1) }

  is_all_that_happened = after.now == end
    and after.slots.size == before.slots.size
    and every id, slot in after.slots {
      slot.has_worked(before.slots[id], if id == job.task { end - start } else { 0 })
        and slot.is_contender_favored(end) == (id == job.task)
    }

  before.may_idle_until(start)
    and before.has_nothing_due(start)
    and can_use_time
    and is_most_urgent
    and delays_no_miss
    and is_all_that_happened
}

spec fn is_right_outcome(before: State, outcome: Outcome, after: State) -> Bool {
  Outcome { job, time, .. } = outcome

  // A job is settled only if it's finished in time, or can no longer finish.
  is_due = before.has_job(job)
    and job.release <= time
    and if job.remaining == 0 { time <= job.deadline } else { time + job.remaining > job.deadline }

  // Outcomes at the same time come in the order of the tasks.
  is_first_due = every id, slot in before.slots { id >= job.task or is_open(slot.job, time) }

  is_all_that_happened = after.now == time
    and after.slots.size == before.slots.size
    and every id, slot in after.slots {
      if id == job.task {
        slot.has_recorded(before.slots[id], outcome)
      } else {
        slot.has_worked(before.slots[id], 0)
      }
    }

  before.may_idle_until(time) and is_due and is_first_due and is_all_that_happened
}

spec fn is_right_pause(before: State, after: State) -> Bool {
  before.may_idle_until(after.now)
    and before.has_nothing_due(after.now)
    and has_same_work(after.slots, before.slots)
}

// After a run, the contenders are exactly the jobs that were released in time for its last tick.
pub spec fn all_have_competed(after: State) -> Bool {
  every slot in after.slots {
    if slot.job.release < after.now {
      slot.has_competed() and slot.contender(after.now) == slot.job
    } else {
      not slot.has_competed() and slot.contender(after.now) is none
    }
  }
}

// With no run, the contenders stay as they were, even one that's settled. An idle tick has none.
pub spec fn none_has_competed(before: State, after: State) -> Bool {
  after.slots.size == before.slots.size and every id, slot in after.slots {
    earlier = before.slots[id]
    slot.has_competed() == (earlier.has_competed() and slot.job.number == earlier.job.number)
      and slot.contender(after.now)
        == if after.now == before.now { earlier.contender(before.now) } else { none }
      and slot.is_contender_favored(after.now)
        == (after.now == before.now and earlier.is_contender_favored(before.now))
  }
}

// The list has every contender but `job`, once each and most urgent first, and nothing else.
pub spec fn State.lists_competitors(self, job: Job, listed: [Job]) -> Bool {
  has_only_those = every other in listed {
    other.task < @slots.size
      and @slots[other.task].contender(@now) == other
      and not is_same_job(other, job)
  }

  has_them_all = every slot in @slots {
    if slot.contender(@now) is some(other) { is_same_job(other, job) or listed.has(other) }
  }

  is_in_order = every later in 0..listed.size {
    every earlier in 0..later {
      (a, b) = (listed[later], listed[earlier])
      not goes_first(a, @favors(a), b, @favors(b))
    }
  }

  has_only_those and has_them_all and is_in_order
}

spec fn State.favors(self, contender: Job) -> Bool {
  contender.task < @slots.size and @slots[contender.task].is_contender_favored(@now)
}

// Whether the first task's open job would get the next tick before the second's.
pub spec fn State.prefers(self, a: Slot, b: Slot) -> Bool {
  goes_first(a.job, a.is_open_job_favored(@now), b.job, b.is_open_job_favored(@now))
}

spec fn is_same_job(a: Job, b: Job) -> Bool { a.task == b.task and a.number == b.number }

spec fn State.has_job(self, job: Job) -> Bool {
  job.task < @slots.size and @slots[job.task].job == job
}

// The processor is idle only while no job has been released.
spec fn State.may_idle_until(self, time: Int) -> Bool {
  @now <= time and every slot in @slots { time <= max(@now, slot.job.release) }
}

// No job that's finished or hopeless at that time is left unsettled.
pub spec fn State.has_nothing_due(self, time: Int) -> Bool {
  every slot in @slots { is_open(slot.job, time) }
}

pub spec fn has_same_work(after: [Slot], before: [Slot]) -> Bool {
  after.size == before.size and every id, slot in after { slot.has_worked(before[id], 0) }
}

// The spec's order: the fewest misses to spare, and then the earlier deadline. An exact tie goes to
// the job that had the last tick, and the order of the tasks settles what's left.
spec fn goes_first(a: Job, is_a_favored: Bool, b: Job, is_b_favored: Bool) -> Bool {
  if a.spare != b.spare { return a.spare < b.spare }
  if a.deadline != b.deadline { return a.deadline < b.deadline }
  if is_a_favored != is_b_favored { return is_a_favored }
  a.task <= b.task
}

// Whether a job has work left, and either isn't released yet or could still finish.
pub spec fn is_open(job: Job, now: Int) -> Bool {
  job.remaining > 0 and (now < job.release or now + job.remaining <= job.deadline)
}
