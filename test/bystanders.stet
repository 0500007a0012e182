// Tasks that aren't competing mustn't slow a call down. This times each kind of call on a few busy
// tasks, alone and then among many that have nothing to do.
import deadlines { Promise, Scheduler, Task, max_time }
import random

const bystanders = 200_000
const calls = 10_000

// The bystanders that have a job have all finished it by this time.
const busy_from = bystanders

type Call = step | competing_with | next_violation | run_until | set_cost | read_record

// There are at least two, and each needs over half of the processor, so promises keep being broken.
fn busy_tasks(edit rng: random.Rng) -> List<Task> {
  List.filled_by(2 + rng.below(6), _ => {
    window = 1 + rng.below(3)
    period = 1 + rng.below(8)
    task = Task.new(Promise { hits: window, window }, period, period - rng.below(period) / 2)
    Task { ..task, deadline: period + rng.below(4), start: busy_from + rng.below(8) }
  })
}

// Half of them have had their only job, and the others haven't started.
fn bystander(id: Int) -> Task {
  Task { ..Task.new(Promise { hits: 1, window: 1 }, max_time, 1), start: id % 2 * max_time }
}

fn make_call(edit scheduler: Scheduler, call: Call, task: Size) {
  until = scheduler.now + 10
  match call {
    :step => _ = scheduler.step(until)
    :competing_with => if scheduler.step(until) is some(:settled(outcome)) {
      _ = scheduler.competing_with(outcome.job)
    }
    :next_violation => _ = scheduler.next_violation(until)
    :run_until => _ = scheduler.run_until(until)
    :set_cost => scheduler.set_cost(task, 8)
    :read_record => if scheduler.tally(task).hits == 0 { _ = scheduler.history(task) }
  }
}

// Returns none as soon as the calls have taken longer than the limit.
fn time_calls(tasks: [Task], call: Call, limit: Duration) -> Duration? {
  var scheduler = Scheduler.new(tasks)
  _ = scheduler.run_until(busy_from)
  start = Clock.monotonic()
  for count in 0..calls {
    make_call(edit scheduler, call, count % 2)
    if Clock.monotonic() - start > limit { return none }
  }

  Clock.monotonic() - start
}

fn main() -> u8 {
  var rng = random.new(1), status: u8 = 0
  for call in Call.all {
    for _ in 0..3 {
      busy = busy_tasks(edit rng)
      alone = time_calls(busy, call, 1h) else panic("a few tasks don't take an hour")

      // Deeper queues take a few times as long, and a visit to every task thousands of times.
      limit = alone * 50 + 500ms
      if time_calls(busy + List.filled_by(bystanders, bystander), call, limit) is none {
        Log.line("{call.name} took {alone} alone, and over {limit} among bystanders")
        status = 1
        break
      }
    }
  }

  status
}
