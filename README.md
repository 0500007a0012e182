# deadlines
This package simulates one overloaded processor, for tasks that may skip a deadline now and then but not too often. It schedules their jobs, reports each task that misses too many, and forecasts whether that will ever happen.

A task releases a job once in each period, and the job needs the task's *cost* in ticks of the processor. A tick is any length of time that you like. The job is a *hit* if it finishes by its deadline. It's dropped as a *miss* at the first moment that it can no longer finish.

Each task makes a *promise*, such as "3 of 5", which asks for at least 3 hits in any window of 5 consecutive jobs. A window with too few is a *violation*. A task's *misses to spare* are how many jobs in a row it could now miss and still keep its promise.

The task with the fewest misses to spare runs first, and preempts any other. A tie goes to the earlier deadline, then to the job that had the last tick, and then to the task that's listed first.

## Running tasks
Add this folder to your program with `stet add DIR plow/deadlines`.

The examples on this page all use a snowplow's computer, which has four tasks and a tick of one millisecond. Here a storm raises the radar's cost from 4 to 23.

```stet
import plow/deadlines { Promise, Scheduler, Task }

const names = ["blade", "radar", "spreader", "position"]
const radar = 1  // A task is known by its position in the list.

fn snowplow() -> Scheduler {
  Scheduler.new([
    Task.new(Promise { hits: 4, window: 5 }, period: 20, cost: 6),
    Task.new(Promise { hits: 2, window: 3 }, period: 25, cost: 4),
    Task.new(Promise { hits: 3, window: 5 }, period: 40, cost: 8),
    Task.new(Promise { hits: 1, window: 4 }, period: 50, cost: 8),
  ])
}

fn main() {
  var plow = snowplow()
  plow.set_cost(radar, 23)
  while plow.next_violation(60) is some(violation) {
    last = violation.outcome
    Console.print("{names[last.job.task]} broke its promise at {last.time}: {last.history}")
    for job in violation.competing { Console.print("  against {names[job.task]}") }
  }
}
```
It prints the window oldest first, with + for a hit and - for a miss, and then the jobs that were competing for the processor:
```text
radar broke its promise at 53: -+-
  against blade
  against spreader
  against position
```

| Call | What it does |
|-|-|
| `Task.new(promise, period, cost)` | Declares a task that starts at 0, with each job due at the next release. To change that, write `Task { ..task, deadline: 4, start: 1 }`. |
| `Promise.of(hits, window)` | Checks numbers from outside, and returns none unless 1 ≤ hits ≤ window ≤ 64. |
| `Scheduler.new(tasks)` | Makes a scheduler whose clock is at 0. |
| `next_violation(until)` | Runs until a promise is broken, or returns none at that time. |
| `run_until(until)` | Runs up to that time, and returns all the violations. |
| `step(until)` | Returns one event: `:ran(run)`, or `:settled(outcome)` for a hit or a miss. |
| `competing_with(job)` | Lists the other jobs that wanted the last tick. Call it before the next `step`. |
| `set_cost(task, cost)` | Changes how long a task's jobs take, apart from one that has already competed or been dropped. |
| `history(task)`, `tally(task)` | Give a task's recent outcomes and its totals. A `History` also works by itself, with `record`, `spare` and `is_broken`. |

For a longer drive, run `stet build demo/main.stet -o tmp/demo && tmp/demo`.

## Forecasts and headroom
A *forecast* says what will happen if no cost changes again. A *headroom* says how far one task's cost can grow. Both run a copy of the scheduler up to a time limit at most, so asking changes nothing. Try this in place of the `main` above:

```stet
fn main() {
  plow = snowplow()
  match plow.forecast(limit: 1_000_000).verdict {
    :safe => Console.print("no promise will ever be broken")
    :broken(earliest) => Console.print("a promise is broken at {earliest.outcome.time}")
    :unknown => Console.print("the limit came too soon to tell")
  }

  headroom = plow.headroom(radar, ceiling: 25, limit: 1_000_000)
  if headroom.cost is some(cost) { Console.print("the radar's cost can grow to {cost}") }
}
```
```text
no promise will ever be broken
the radar's cost can grow to 16
```

The verdict is broken if a new violation comes by the limit. If none does, it's safe in these two cases, and is otherwise unknown.

- **The forecast finds a cycle.** A *round* is the least common multiple of the periods, or 1 with no tasks. Rounds are counted from the *base*, which is the later of the present time and the latest start. The schedule has *repeated* when a round ends just as an earlier one did, or as things stood at the base. Each task must have the same window, its oldest open job must be as far from its release with as much work left, and the same task must be next to run. The *cycle* is the shortest such gap. If the schedule has repeated by round j, any limit of at least the base plus 4j rounds finds it, and a greater limit takes no longer.
- **The scheduler is light.** A task's *share* is its cost divided by the shorter of its period and its deadline, rounded up to a whole billionth. A scheduler is *light* if its clock is at 0, it has recorded no outcome, and its present shares add up to at most 1. It's safe with any limit, and says so at once if no round ends by the limit.

A forecast goes on past any violation, until it finds the cycle or reaches the limit. A headroom forecasts each cost from the present one up to the ceiling, and stops at the first that isn't safe. It skips the costs that leave the scheduler light.

| Field | What it has |
|-|-|
| `forecast.first_violations[task]` | The task's first violation, if one was found. |
| `forecast.cycle` | The cycle, if it was found. It has its length in `ticks`, each task's `tallies` for one cycle, and the `fewest_spare` that each has now or ever will. |
| `headroom.cost` | The last safe cost. It's none if the present cost isn't safe, or is over the ceiling. |
| `headroom.stopped_by` | `:ceiling`, `:broken(cost, violation)` or `:unknown(cost)`. |

## Limits
**The schedule**
- The policy is greedy. It may skip a job that has misses to spare even when there's time for every job. Under overload, it may break a promise that another schedule would keep.
- There's no overload if the shares, before rounding, add up to at most 1. But when costs change, a job that keeps its old cost can still overload the processor for a while.
- A job that's queued behind its task's earlier job doesn't compete, and isn't dropped, until its turn. So its task can seem to have a miss to spare that's already lost.
- The jobs before a task's first count as hits.
- A job that's too long for its deadline is dropped at its release. Running to a time drops one that's released just then, before you can lower its cost. To lose just one radar job, set its cost to 26 at time 1000, and set it back by 1024. At 1025 the next job is dropped too, and the promise is broken.
- Times and limits go from 0 to 2^60 (`max_time`), and periods, costs, deadlines and ceilings from 1 to 2^60. The age given to `was_hit` goes from 0 to 63. Any other number, or a task that isn't in the list, causes a panic.

**Forecasts and headroom**
- "Safe" is for exactly these costs, so worst-case costs aren't enough. The snowplow is safe with a radar of 16, but if the position's cost then falls to 7, the radar breaks its promise at 985.
- An answer is for just this order of the tasks and these starts. The radar's headroom is 17 if it's listed first, and 15 if the blade starts at 1.
- A headroom doesn't cover a lower cost, or one that's set later. The radar breaks its promise if 16 is set at time 55.
- The three limits above don't apply to costs that leave the scheduler light. For the radar, those go up to 8.
- A headroom never covers raising two tasks' costs. Nor does it show that every higher cost is unsafe.
- A headroom covers only whole ticks. With a tick of a microsecond, the radar's is 15 ms, since 15.001 ms breaks its promise.
- A scheduler that isn't light is safe only once its cycle is found, however little of the processor it uses. So ask before you run it. Rounding counts too, so three tasks that each take exactly a third aren't light.
- A limit below the base plus 4j rounds may miss the cycle, and a round that would end after 2^60 gives none.

**Time and memory**
- A forecast that finds no cycle handles every job up to its limit, so give one that you can wait for. The cycle can be very far off if the periods have few factors in common, or in an overload with long windows or many tasks, even if the round is short. A light scheduler looks for it too, so ask for `forecast(0)` if you only want its verdict.
- A forecast takes about one and a half times as long as running does, and its memory depends only on the number of tasks. A headroom makes one for every cost that it tries. The radar's took 0.05 s with a tick of a microsecond, and a minute with a tick of a nanosecond.
- `run_until` keeps every report, and each may list a job for every task. So use `next_violation` for an overload that's long or wide: with 5,000 tasks that promise 1 of 1, with a period of 100 and a cost of 1, `run_until(100)` took 1.1 GB. To make no reports at all, use `step` and each outcome's `is_violation()`.
- Each event, and each job in a report, takes about log n steps for n tasks. bench/main.stet measured about 60 ns a job with 4 tasks, 130 ns with 1,000, and 800 ns with a million, which took 330 MB.
- Your program may say `must not panic`, but its first release then takes longer, since it proves the package's calls again.

## What's proved
These hold for any mix of calls, and proofs/README.md says where to find them. A task's job here is its oldest that has no outcome.

**The schedule**
- The released job that runs is the first in the order at the top of this page, so an exact tie never interrupts a job. A task's next job doesn't inherit that favor.
- Where you stop the clock makes no difference to which job runs, if no cost changes.
- A job gets time only if it's been released and can still finish, and it's dropped at just the first moment that it can't. The processor is idle only while no released job is waiting.

**The record and the reports**
- A task's jobs are recorded once each and in order, and a job is a hit exactly when it got all of its time by its deadline. Of the outcomes that are due at one time, the first task's comes next.
- A history has its task's last 64 outcomes, and a tally counts all of its hits, misses and violations.
- A task with n misses to spare keeps its promise through n more misses in a row, and not through n + 1. One whose promise is already broken has none.
- An outcome is a violation exactly when too many of the jobs in its window didn't finish. `next_violation` and `run_until` report each one on their way, in order, and no others, with its job, time and history. `next_violation` stops right at the first.
- Those reports, and `competing_with`, list just the other jobs that wanted the last tick, once each and most urgent first. The job that had that tick is ahead of its ties, even if it has just finished, and other ties are in the order of the tasks.

**Forecasts and headroom,** however long the scheduler then runs at the same costs
- After a safe verdict, there's never a new violation.
- If the cycle was found, a task with no first violation never has one, and no task ever has fewer misses to spare than the forecast says.
- If you set a task's cost right now, to anything from its present cost up to its headroom, there's never a new violation. A headroom is either the ceiling, or one less than the cost that's said to have stopped it.

**Light loads**
- A new scheduler whose shares add up to at most 1 forecasts safe, with any limit.
- It may miss jobs, but never breaks a promise, whatever the order and the starts. Its costs may change at any time, so long as none goes above what it was at first.

**The calls**
- `step`, `next_violation`, `run_until`, `forecast` and `headroom` always return, and `step` never allocates.
- Once `run_until` returns, or `step` or `next_violation` returns none, the clock has reached `until` and no outcome is still due.
- No call panics if there's enough memory. Its arguments are checked at run time, against the ranges under Limits.

## What's only tested
The proofs share the code's reading of the spec, so each call is also compared with a slow model that goes tick by tick. A forecast is proved right when it says "safe", but not when it says "broken" or "unknown". Only tests show these:
- A forecast finds the cycle when its limit is enough, and looks no further than that limit.
- Its violations are real and the earliest, and list the right competing jobs. A light forecast lists none.
- The cycle's length and counts are right, and each task really gets down to its fewest misses to spare.
- A headroom isn't too low, so the cost that stops it really is broken or unknown.
- A scheduler is still light after calls at time 0 that record nothing.
- No promise is broken at fixed costs where only rounding keeps the load from being light.
- Where you stop the clock makes no difference when costs change on the way.
- Light answers are quick, long jobs and idle time are crossed in a few steps, and tasks that aren't competing hardly slow a call down. No bound on time or memory is proved.
- A program that says `must not panic` can be released with the package.
- Histories, promises and the demo are printed correctly.

The worked examples and the model are in tests/. The scripts in test/ try a million tasks, millions of rounds and a caller's release. A .tests file at the top covers just the module beside it.
