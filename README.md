# deadlines
An overload scheduler for tasks that must meet some number of every few deadlines, such as 3 of any 5. It simulates one processor, and keeps each task's recent hits and misses in one 64-bit word.

- The task with the fewest misses to spare runs first, and preempts any other. A tie goes to the earlier deadline, and then to the task that was listed first.
- A job is dropped at the first moment that it can no longer finish. If it's queued behind an earlier job of its task, it waits for that one's outcome.
- Each broken promise is reported with the jobs that were competing for the processor.

## Using it
Add this folder to your program with `stet add DIR plow/deadlines`.

```stet
import plow/deadlines { Promise, Scheduler, Task }

fn main() {
  names = ["blade", "spreader"]
  var scheduler = Scheduler.new([
    Task.new(Promise { hits: 1, window: 1 }, period: 10, cost: 6),
    Task.new(Promise { hits: 2, window: 3 }, period: 10, cost: 5),
  ])

  while scheduler.next_violation(20) is some(violation) {
    last = violation.outcome
    Console.print("{names[last.job.task]} broke its promise at {last.time}: {last.history}")
    for job in violation.competing { Console.print("  against {names[job.task]}") }
  }
}
```
That prints the window of outcomes oldest first, with + for a hit and - for a miss:
```text
spreader broke its promise at 16: +--
  against blade
```

| Call | What it does |
|-|-|
| `Task.new(promise, period, cost)` | Declares a task whose jobs are each due at the next release. Its `deadline` and `start` can be set too, as in `Task { ..task, deadline: 4 }`. |
| `Promise.of(hits, window)` | Checks numbers from outside, and returns none unless 1 ≤ hits ≤ window ≤ 64. |
| `Scheduler.new(tasks)` | Starts at time 0. A task is known by its position in the list. |
| `next_violation(until)` | Runs until a promise is broken, or returns none at that time. Call it again to go on. |
| `run_until(until)` | Runs up to that time, and returns all the violations. |
| `step(until)` | Returns one event at a time: `:ran(run)`, or `:settled(outcome)` for a hit or a miss. |
| `competing_with(job)` | Lists the other jobs that wanted the last tick. Call it before the next `step`. |
| `set_cost(task, cost)` | Changes how long a task's jobs take, apart from one that has already competed for the processor. |
| `history(task)`, `tally(task)` | Give a task's recent outcomes and misses to spare, and its totals. |

A tick is any length that you like, and times go up to 2^60. A `History` also works by itself, with `record`, `spare` and `is_broken`, if you have a scheduler of your own.

The policy is greedy. It may skip a job that has misses to spare even when there's time for every job, and under overload it may break a promise that some other schedule would keep. There's no overload if each task's cost, divided by the shorter of its period and its deadline, adds up to at most 1.

demo/main.stet drives a snowplow into a storm: `stet build demo/main.stet -o tmp/demo && tmp/demo`.

## Speed
Time jumps from one event to the next, and each takes about log n steps for n tasks. On an overloaded processor, bench/main.stet measured about 60 ns a job with 4 tasks, 130 ns with 1,000 and 800 ns with a million, which took 330 MB.

A report takes about log n steps for each job that it lists. It may list one for every task, and `run_until` keeps all of those lists, so use `next_violation` for a long overload. To skip making them, use `step`, and test each outcome with `is_violation()`.

## What's proved
These hold for any mix of `step`, `next_violation`, `run_until` and `set_cost`, wherever the caller stops. rules.stet says what one step or change of cost may do, and each of those calls is proved to change the scheduler in no other way (traces.stet).

**The schedule**
- No released job has fewer misses to spare than the one that's running, or as few and an earlier deadline. The order of the tasks settles a tie.
- A job gets time only if it's been released and can still finish. It's dropped only if it can't, and at the first moment that it can't.
- The processor is idle only while no released job is waiting.

**The record**
- A task's jobs are recorded once each and in order, and a job is a hit exactly when it got all of its time by its deadline. Of the outcomes that are due at one time, the first task's comes next.
- After a run of any length, `history(task)` has that task's last 64 outcomes, and `tally(task)` counts all of its hits, misses and violations (proved.stet).
- A task with n misses to spare keeps its promise through n more misses in a row, and not through n + 1. One whose promise is already broken has none.

**The reports**
- An outcome is a violation exactly when too many of the jobs in its window didn't finish.
- `next_violation` and `run_until` return one report for each violation on their way, in order, and no others. Each has that outcome's job, time and history. `next_violation` stops right at the first.
- A list of competing jobs has every other job that wanted the last tick, once each and most urgent first, and nothing else.

**The calls**
- `step`, `next_violation` and `run_until` always return, and `step` never allocates.
- Once `run_until` returns, or one of the others returns none, the clock has reached `until` and no outcome is still due.
- No call panics if there's enough memory, its task is in the list, its times are from 0 to 2^60, its periods, costs and deadlines are from 1 to 2^60, and the age given to `was_hit` is from 0 to 63.

## Where the proofs stop
- The rules about the schedule and the competing jobs are about each task's oldest job that has no outcome. A job that's queued behind it doesn't compete, and isn't dropped, until its turn.
- The jobs before a task's first are taken to be hits.
- Nothing limits how long a call takes, or how much memory its reports need. The figures under Speed are only measured.
- Nothing says that promises are kept whenever some schedule could keep them, and that isn't so.

## What's only tested
That no promise is broken unless there's an overload, that long jobs and idle time are crossed in a few steps, that tasks which aren't competing hardly slow a call down (test/bystanders.stet), how a history or a promise is printed, and the demo.

The proofs share the code's reading of the spec, so the scheduler is also compared with a model that goes tick by tick (tests/model.tests). That checks each call's answer and the state that it leaves, even for a caller who stops between two outcomes, changes a cost and goes on by another call. test/large.stet runs a million tasks, test/crowded.stet has them all in one report, and test/sparse.stet times half a million short reports among them.

## What's checked at run time
Arguments. A number outside its type's range, or a task that isn't in the list, is a panic.
