// Recognizes a load that's light enough to be safe without looking ahead. demand.stet shows why.
part of scheduler

// A share of the processor is counted in billionths.
const whole: i128 = 1_000_000_000

// It's still as if new, and the shares at the present costs add up to at most the whole processor.
fn Scheduler.is_light(self) -> Bool {
  claim result == is_light_load(@state())
  claim if result { is_safe(@state()) } by { light_load_is_safe(@state()) }

  @unshared() is not none
}

// What the tasks' shares leave of the processor, or none if the scheduler isn't light.
fn Scheduler.unshared(self) -> i128? {
  claim (result is not none) == is_light_load(@state())
  claim if result is some(left) { left == billion - load_of(@slots) }

  if @now > 0 { return none }

  var left = whole
  for id, slot in @slots {
    // The tasks so far are as if new, and this much is left after their shares.
    invariant 0 <= left <= whole and left == billion - load_of(@slots[..id])
    invariant every earlier in @slots[..id] { earlier.is_new(earlier.task) }

    prove load_of(@slots) == load_of(@slots[..id]) + share_of(slot.task) + load_of(@slots[id + 1..])
    left -= share(slot.task)
    if left < 0 or slot != Slot.new(id, slot.task) { return none }
  }

  left
}

// Rounded up, so that an overload is never taken to be light.
fn share(task: Task) -> i128 {
  claim result == share_of(task)

  (i128(task.cost) * whole - 1) / ticks_per_job(task) + 1
}

fn ticks_per_job(task: Task) -> i128 { min(task.period, task.deadline) }

// The greatest cost for one task that leaves the scheduler light, or none if it isn't light now.
fn Scheduler.greatest_light_cost(self, task: Size) -> Span? {
  require task < @task_count()
  claim if result is some(greatest) {
    @slots[task].task.cost <= greatest
      and every cost in 1..=greatest { is_safe_with(@state(), task, cost) }
  }

  declared = @slots[task].task
  most = try @unshared() + share(declared)
  prove share(declared) <= most <= whole
  greatest = Int(most * ticks_per_job(declared) / whole)
  prove every cost in 1..=greatest { is_safe_with(@state(), task, cost) } by {
    light_cost_is_safe(@state(), task, cost)
  }

  greatest
}

proof fn light_cost_is_safe(start: State, task: Size, cost: Span) {
  require is_light_load(start) and is_consistent(start) and task < start.slots.size

  spec declared = start.slots[task].task

  require cost * billion
    <= (billion - load_of(start.slots) + share_of(declared))
      * min(declared.period, declared.deadline)

  claim is_safe_with(start, task, cost)

  prove every changed: State {
    if is_right_cost_change(start, task, cost, changed) { is_safe(changed) }
  } by {
    prove load_of(changed.slots)
      == load_of(start.slots) - share_of(declared) + share_of(changed.slots[task].task)
    light_load_is_safe(changed)
  }
}
