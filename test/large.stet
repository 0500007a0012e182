// Runs a million tasks on a processor that has time for a quarter of their jobs. Each needs 1 of
// any 4, so every promise is kept only if they take turns exactly.
import deadlines { Promise, Scheduler, Tally, Task }

const count = 1_000_000
const period = count / 4

fn main() -> u8 {
  task = Task.new(Promise { hits: 1, window: 4 }, period, 1)
  var scheduler = Scheduler.new(List.filled(count, task))
  violations = scheduler.run_until(4 * period)
  if not violations.is_empty() {
    Log.line("{violations.size} promises were broken")
    return 1
  }

  for id in 0..count {
    tally = scheduler.tally(id)
    if tally != Tally { hits: 1, misses: 3, violations: 0 } {
      Log.line("task {id} has {tally.hits} hits and {tally.misses} misses")
      return 1
    }
  }

  0
}
