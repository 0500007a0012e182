// Times the scheduler on overloaded sets of tasks, from a few to a million.
import deadlines { Promise, Scheduler, Task, max_time }
import random

const jobs_to_time = 10_000_000

// Together the tasks ask for about one and a half processors.
fn overloaded_tasks(count: Int) -> List<Task> {
  var rng = random.new(1)
  List.filled_by(count, _ => {
    window = 1 + rng.below(64)
    cost = 100 + rng.below(900)
    period = cost * count * 2 / 3 + rng.below(100)
    task = Task.new(Promise { hits: 1 + rng.below(window), window }, period, cost)
    Task { ..task, start: rng.below(period) }
  })
}

fn main() {
  for count in [4, 32, 1000, 30_000, 1_000_000] {
    var scheduler = Scheduler.new(overloaded_tasks(count)), settled = 0, misses = 0
    start = Clock.monotonic()
    while settled < jobs_to_time {
      event = scheduler.step(max_time) else panic("the jobs end long before the clock does")
      :settled(outcome) = event else continue
      settled += 1
      misses += Int(not outcome.is_hit())
    }

    nanoseconds = (Clock.monotonic() - start).micros() * 1000 / settled
    Console.print(
      "{count.with_commas().pad_start(9)} tasks: {nanoseconds} ns a job, {misses * 100 / settled}% missed"
    )
  }
}
