// Recognizes a load that's light enough to be safe without looking ahead.
part of scheduler

// A share of the processor is counted in billionths.
const whole: i128 = 1_000_000_000

// It's still as if new, and the shares at the present costs add up to at most the whole processor.
fn Scheduler.is_light(self) -> Bool { @unshared() is not none }

// What the tasks' shares leave of the processor, or none if the scheduler isn't light.
fn Scheduler.unshared(self) -> i128? {
  if @now > 0 { return none }

  var left = whole
  for id, slot in @slots {
    left -= share(slot.task)
    if left < 0 or slot != Slot.new(id, slot.task) { return none }
  }

  left
}

// Rounded up, so that an overload is never taken to be light.
fn share(task: Task) -> i128 { (i128(task.cost) * whole - 1) / ticks_per_job(task) + 1 }

fn ticks_per_job(task: Task) -> i128 { min(task.period, task.deadline) }

// The greatest cost for one task that leaves the scheduler light, or none if it isn't light now.
fn Scheduler.greatest_light_cost(self, task: Size) -> Span? {
  require task < @task_count()

  declared = @slots[task].task
  most = try @unshared() + share(declared)
  Int(most * ticks_per_job(declared) / whole)
}
