// Recognizes a load that's light enough to be safe without looking ahead. proofs/demand.stet shows
// why it's safe.
part of scheduler

// A share of the processor is counted in billionths.
const whole: i128 = 1_000_000_000

// It's still as if new, and the shares at the present costs add up to at most the whole processor.
fn Scheduler.is_light(self) -> Bool {
  claim result == is_light_load(@state())
  claim if result { is_safe(@state()) } by { light_load_is_safe(@state()) }

  @is_as_new() and free_share(@slots) is not none
}

// The clock is at 0 and no outcome is recorded, though costs may have been set.
fn Scheduler.is_as_new(self) -> Bool {
  claim result == (@now == 0 and every slot in @slots { slot.is_new(slot.task) })

  @now == 0 and not @has_begun
}

// What the tasks' shares leave of the processor, or none if they need more than all of it.
fn free_share(slots: [Slot]) -> i128? {
  claim (result is not none) == (load_of(slots) <= billion)
  claim if result is some(free) { free == billion - load_of(slots) }

  var free = whole
  for id, slot in slots {
    // This much is left after the shares of the tasks so far.
    invariant 0 <= free <= whole and free == billion - load_of(slots[..id])

    free -= share(slot.task)
    if free < 0 { return none }
  }

  free
}

// Rounded up, so that an overload is never taken to be light.
fn share(task: Task) -> i128 {
  claim result == share_of(task)

  (i128(task.cost) * whole - 1) / ticks_allowed(task) + 1
}

// The ticks that each of the task's jobs has to fit its cost into.
fn ticks_allowed(task: Task) -> i128 { min(task.period, task.deadline) }

// The greatest cost for one task that leaves the scheduler light, or none if it isn't light now.
fn Scheduler.greatest_light_cost(self, task: Size) -> Span? {
  require task < @task_count()
  claim if result is some(greatest) {
    @slots[task].task.cost <= greatest
      and every cost in 1..=greatest { is_safe_with(@state(), task, cost) }
  }

  if not @is_as_new() { return none }

  declared = @slots[task].task
  most = try free_share(@slots) + share(declared)
  prove share(declared) <= most <= whole
  greatest = Int(most * ticks_allowed(declared) / whole)
  prove every cost in 1..=greatest { is_safe_with(@state(), task, cost) } by {
    light_cost_is_safe(@state(), task, cost)
  }

  greatest
}
