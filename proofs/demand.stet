// Why a light load never breaks a promise.
//
// A job is critical if its task has no miss to spare. Only a critical job's miss breaks a promise,
// and those jobs run before all others, in order of deadline. So this counts the critical work that
// may fall due by each time to come, and shows that there's always time for it.
import ../history { History, has_too_few_hits, hits_among }
import ../jobs { JobTime, Outcome, Run, Span, Task }
import ../slot { Slot }
import ./future { Future, is_safe, is_safe_with, never_breaks }
import ./moves { is_consistent }
import ./rules { State, is_right_cost_change, is_right_step }
import ./traces { Change, leads_to }

// Work is counted in billionths of a tick, so a share is the work that a task may ask for per tick.
pub const billion = 1_000_000_000

spec fn room_of(task: Task) -> Int { min(task.period, task.deadline) }

// The task's cost divided by its room, rounded up to a whole billionth.
pub spec fn share_of(task: Task) -> Int {
  claim result > 0
  claim (result - 1) * room_of(task) < task.cost * billion <= result * room_of(task)

  (task.cost * billion - 1) / room_of(task) + 1
}

pub spec fn load_of(slots: [Slot]) -> Int {
  claim result >= 0

  slots.sum(slot => share_of(slot.task))
}

pub spec fn is_light_load(state: State) -> Bool {
  state.now == 0
    and (every slot in state.slots { slot.is_new(slot.task) })
    and load_of(state.slots) <= billion
}

// The work that the open job may still need. Until it competes, it may get any cost in its share.
spec fn work_of(slot: Slot, share: Int) -> Int {
  if slot.has_competed() { slot.job.remaining * billion } else { share * room_of(slot.task) }
}

// A limit on a task's critical work that's due by the horizon. Any later job may be critical.
spec fn demand_of(slot: Slot, share: Int, horizon: JobTime) -> Int {
  if horizon < slot.job.deadline { return 0 }
  share * (horizon - slot.job.deadline) + if slot.job.spare == 0 { work_of(slot, share) } else { 0 }
}

// The demand of the first `count` tasks, with the shares that they had at the start.
spec fn demand(start: State, state: State, horizon: JobTime, count: Int) -> Int {
  if count <= 0 or count > start.slots.size or count > state.slots.size { return 0 }
  demand(start, state, horizon, count - 1)
    + demand_of(state.slots[count - 1], share_of(start.slots[count - 1].task), horizon)
}

spec fn has_time_by(start: State, state: State, horizon: JobTime) -> Bool {
  demand(start, state, horizon, start.slots.size) <= (horizon - state.now) * billion
}

// The task has kept its promise, and asks for no more than its share.
spec fn is_within(slot: Slot, first: Slot, now: Int) -> Bool {
  slot.task == Task { ..first.task, cost: slot.task.cost }
    and slot.task.cost <= first.task.cost
    and slot.job.remaining <= first.task.cost
    and slot.job.deadline == slot.job.release + slot.task.deadline
    and slot.job.deadline >= now
    and (if slot.has_competed() { slot.job.release <= now })
    and slot.job.spare == slot.history.spare()
    and not has_too_few_hits(slot.history)
    and slot.tally.violations == first.tally.violations
}

spec fn are_within(start: State, state: State) -> Bool {
  state.slots.size == start.slots.size
    and every id, slot in state.slots { is_within(slot, start.slots[id], state.now) }
}

spec fn is_on_course(start: State, state: State) -> Bool {
  are_within(start, state)
    and every horizon: JobTime { horizon < state.now or has_time_by(start, state, horizon) }
}

// It has no critical job that's released before `time` and due by the horizon.
spec fn is_quiet(slot: Slot, time: Int, horizon: JobTime) -> Bool {
  slot.job.deadline >= time
    and (slot.job.spare > 0 or slot.job.deadline > horizon or slot.job.release >= time)
}

proof fn quiet_task_fits(slot: Slot, first: Slot, now: Int, time: Int, horizon: JobTime) {
  require is_within(slot, first, now) and is_quiet(slot, time, horizon) and time <= horizon
  claim demand_of(slot, share_of(first.task), horizon) <= share_of(first.task) * (horizon - time)
}

// With no critical work left over from before, each task needs no more than its share of the time.
proof fn quiet_tasks_fit(start: State, state: State, time: Int, horizon: JobTime, count: Int) {
  require are_within(start, state) and time <= horizon and 0 <= count <= start.slots.size
  require every slot in state.slots { is_quiet(slot, time, horizon) }
  claim demand(start, state, horizon, count) <= load_of(start.slots[..count]) * (horizon - time)

  if count > 0 {
    quiet_tasks_fit(start, state, time, horizon, count - 1)
    quiet_task_fits(state.slots[count - 1], start.slots[count - 1], state.now, time, horizon)
  }
}

proof fn quiet_has_time(start: State, state: State, time: Int, horizon: JobTime) {
  require load_of(start.slots) <= billion and are_within(start, state) and time <= horizon
  require every slot in state.slots { is_quiet(slot, time, horizon) }
  claim demand(start, state, horizon, start.slots.size) <= (horizon - time) * billion

  quiet_tasks_fit(start, state, time, horizon, start.slots.size)
}

// No task's demand has grown, and one's has fallen by some work.
spec fn has_fallen(
  start: State,
  before: State,
  after: State,
  horizon: JobTime,
  worker: Int,
  work: Int,
) -> Bool {
  before.slots.size == start.slots.size
    and after.slots.size == start.slots.size
    and every id, first in start.slots {
      demand_of(after.slots[id], share_of(first.task), horizon)
          + (if id == worker { work } else { 0 })
        <= demand_of(before.slots[id], share_of(first.task), horizon)
    }
}

proof fn demand_falls(
  start: State,
  before: State,
  after: State,
  horizon: JobTime,
  id: Int,
  work: Int,
  count: Int,
) {
  require has_fallen(start, before, after, horizon, id, work) and 0 <= count <= start.slots.size
  claim demand(start, after, horizon, count) + (if 0 <= id < count { work } else { 0 })
    <= demand(start, before, horizon, count)

  if count > 0 {
    demand_falls(start, before, after, horizon, id, work, count - 1)
  }
}

proof fn demand_covers_job(start: State, state: State, id: Int, count: Int) {
  require are_within(start, state) and 0 <= id < start.slots.size and 0 <= count <= start.slots.size

  spec job = state.slots[id].job
  claim demand(start, state, job.deadline, count)
    >= if id < count and job.spare == 0 { job.remaining * billion } else { 0 }

  if count > 0 { demand_covers_job(start, state, id, count - 1) }
}

// The processor idles only while nothing is released, so that takes no time that's needed.
proof fn idling_leaves_time(start: State, state: State, time: Int, horizon: JobTime) {
  require load_of(start.slots) <= billion and is_on_course(start, state)
  require state.now <= time <= horizon
  require every slot in state.slots { time <= max(state.now, slot.job.release) }
  claim demand(start, state, horizon, start.slots.size) <= (horizon - time) * billion

  if time > state.now { quiet_has_time(start, state, time, horizon) }
}

// Either the run is spent on critical work that's due by the horizon, or there was none to do.
proof fn run_leaves_time(start: State, before: State, run: Run, after: State, horizon: JobTime) {
  require load_of(start.slots) <= billion and is_on_course(start, before)
  require is_right_step(before, :ran(run), after) and after.now <= horizon
  claim has_time_by(start, after, horizon)

  if run.job.spare == 0 and run.job.deadline <= horizon {
    idling_leaves_time(start, before, run.start, horizon)
    work = (run.end - run.start) * billion
    demand_falls(start, before, after, horizon, run.job.task, work, start.slots.size)
  } else {
    quiet_has_time(start, after, after.now, horizon)
  }
}

// The task's next job was already counted, at its share of a period.
proof fn next_job_was_counted(
  earlier: Slot,
  outcome: Outcome,
  slot: Slot,
  first: Slot,
  now: Int,
  horizon: JobTime,
) {
  require is_within(earlier, first, now)
    and slot.has_recorded(earlier, outcome)
    and not slot.has_competed()
  claim demand_of(slot, share_of(first.task), horizon)
    <= demand_of(earlier, share_of(first.task), horizon)

  share = share_of(first.task)
  prove work_of(slot, share) <= share * slot.task.period
}

proof fn outcome_leaves_time(
  start: State,
  before: State,
  outcome: Outcome,
  after: State,
  horizon: JobTime,
) {
  require load_of(start.slots) <= billion and is_on_course(start, before)
  require is_right_step(before, :settled(outcome), after) and after.now <= horizon
  claim has_time_by(start, after, horizon)

  id = outcome.job.task
  idling_leaves_time(start, before, after.now, horizon)
  next_job_was_counted(
    before.slots[id],
    outcome,
    after.slots[id],
    start.slots[id],
    before.now,
    horizon,
  )
  demand_falls(start, before, after, horizon, 0, 0, start.slots.size)
}

// A critical job is never dropped, and any other may be.
proof fn outcome_is_within(start: State, before: State, outcome: Outcome, after: State) {
  require load_of(start.slots) <= billion and is_on_course(start, before)
  require is_right_step(before, :settled(outcome), after)
  claim are_within(start, after)

  job = outcome.job
  idling_leaves_time(start, before, after.now, job.deadline)
  demand_covers_job(start, before, job.task, start.slots.size)
  promise_lasts(before.slots[job.task].history, job.remaining == 0, outcome.history)
}

proof fn promise_lasts(earlier: History, is_hit: Bool, later: History) {
  require later.follows(earlier, is_hit) and not has_too_few_hits(earlier)
  require is_hit or earlier.spare() > 0
  claim not has_too_few_hits(later)

  prove every jobs in 1..=64 {
    hits_among(later.bits, jobs) == hits_among(earlier.bits, jobs - 1) + Int(is_hit)
  }
}

// It sets no cost above the one that the task had at the start.
pub spec fn raises_no_cost(start: State, change: Change) -> Bool {
  :new_cost(task, cost) = change.cause else return true
  task < start.slots.size and cost <= start.slots[task].task.cost
}

proof fn change_leaves_time(start: State, change: Change, horizon: JobTime) {
  require load_of(start.slots) <= billion and is_on_course(start, change.before)
  require change.keeps_rules() and change.after.now <= horizon
  claim has_time_by(start, change.after, horizon)

  Change { before, cause, after } = change
  match cause {
    :stepped(some(:ran(run))) => run_leaves_time(start, before, run, after, horizon)
    :stepped(some(:settled(outcome))) => outcome_leaves_time(start, before, outcome, after, horizon)
    :stepped(none) | :new_cost(_, _) => {
      idling_leaves_time(start, before, after.now, horizon)
      demand_falls(start, before, after, horizon, 0, 0, start.slots.size)
    }
  }
}

proof fn change_stays_on_course(start: State, change: Change) {
  require load_of(start.slots) <= billion and is_on_course(start, change.before)
  require change.keeps_rules() and raises_no_cost(start, change)
  claim is_on_course(start, change.after)

  if change.outcome() is some(outcome) {
    outcome_is_within(start, change.before, outcome, change.after)
  }

  prove every horizon: JobTime {
    if horizon >= change.after.now { has_time_by(start, change.after, horizon) }
  } by {
    change_leaves_time(start, change, horizon)
  }
}

proof fn starts_on_course(start: State) {
  require is_light_load(start) and is_consistent(start)
  claim is_on_course(start, start)

  prove every jobs in 0..=64 { hits_among(u64.max_value(), jobs) == jobs }
  prove every horizon: JobTime {
    if horizon >= 0 { has_time_by(start, start, horizon) }
  } by {
    quiet_has_time(start, start, 0, horizon)
  }
}

proof fn stays_on_course(start: State, changes: [Change], end: State) {
  require is_light_load(start) and is_consistent(start) and leads_to(start, changes, end)
  require every change in changes { raises_no_cost(start, change) }
  claim is_on_course(start, end)

  if changes.last() is some(last) {
    stays_on_course(start, changes[..changes.size - 1], last.before)
    change_stays_on_course(start, last)
  } else {
    starts_on_course(start)
  }
}

// However a light scheduler runs on, and whenever its costs are lowered or put back, it breaks no
// promise.
pub proof fn light_load_keeps_promises(start: State, changes: [Change], end: State) {
  require is_light_load(start) and is_consistent(start) and leads_to(start, changes, end)
  require every change in changes { raises_no_cost(start, change) }
  claim end.slots.size == start.slots.size
    and every slot in end.slots { slot.tally.violations == 0 }

  stays_on_course(start, changes, end)
}

pub proof fn light_load_is_safe(start: State) {
  require is_light_load(start) and is_consistent(start)
  claim every id in 0..start.slots.size { never_breaks(start, id) }

  prove every future: Future {
    if future.starts_at(start) {
      future.end.slots.size == start.slots.size
        and every slot in future.end.slots { slot.tally.violations == 0 }
    }
  } by {
    light_load_keeps_promises(start, future.changes, future.end)
  }
}

// It's safe for a task to take any cost that fits in its own share and what the others leave.
pub proof fn light_cost_is_safe(start: State, task: Size, cost: Span) {
  require is_light_load(start) and is_consistent(start) and task < start.slots.size

  spec declared = start.slots[task].task

  require cost * billion
    <= (billion - load_of(start.slots) + share_of(declared))
      * min(declared.period, declared.deadline)

  claim is_safe_with(start, task, cost)

  prove every changed: State {
    if is_right_cost_change(start, task, cost, changed) { is_safe(changed) }
  } by {
    prove load_of(changed.slots)
      == load_of(start.slots) - share_of(declared) + share_of(changed.slots[task].task)
    light_load_is_safe(changed)
  }
}
