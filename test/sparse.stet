// Breaks half a million promises, in a million tasks that compete only two at a time. Each report
// lists one job, so making them all shouldn't take much longer than the schedule does.
import deadlines { Promise, Scheduler, Task }

const count = 1_000_000

// Both tasks of a pair need the same tick, which no other task wants.
fn paired_task(id: Int) -> Task {
  Task { ..Task.new(Promise { hits: 1, window: 1 }, count, 1), deadline: 1, start: id / 2 * 2 }
}

fn time_without_reports(tasks: [Task]) -> Duration {
  var scheduler = Scheduler.new(tasks)
  start = Clock.monotonic()
  while scheduler.step(count) is not none {}
  Clock.monotonic() - start
}

fn main() -> u8 {
  tasks = List.filled_by(count, paired_task)

  // Reports about double the time. Visiting every task for each takes thousands of times as long.
  limit = time_without_reports(tasks) * 100

  var scheduler = Scheduler.new(tasks)
  start = Clock.monotonic()
  for winner in 0..count by 2 {
    violation = scheduler.next_violation(count) else panic("each pair breaks a promise")
    if violation.outcome.job.task != winner + 1
        or violation.competing.map(job => job.task) != [winner] {
      Log.line("the report for task {winner + 1} is wrong")
      return 1
    }

    if Clock.monotonic() - start > limit {
      Log.line("only {winner / 2} of {count / 2} reports were made in {limit}")
      return 1
    }
  }

  0
}
