// Breaks one promise while a million jobs are competing. Its report has to list all the others.
import deadlines { Promise, Scheduler, Task }

const count = 1_000_000

// The last two tasks both need the first tick. Each of the others is due later than the next.
fn crowded_task(id: Int) -> Task {
  Task { ..Task.new(Promise { hits: 1, window: 1 }, count, 1), deadline: max(1, count - 1 - id) }
}

fn main() -> u8 {
  var scheduler = Scheduler.new(List.filled_by(count, crowded_task))
  violations = scheduler.run_until(1)
  [violation] = violations else {
    Log.line("{violations.size} promises were broken")
    return 1
  }

  if violation.competing.map(job => job.task) != List.filled_by(count - 1, at => count - 2 - at) {
    Log.line("the report's {violation.competing.size} jobs aren't all the others, in order")
    return 1
  }

  0
}
