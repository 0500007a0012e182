# deadlines
An overload scheduler for tasks that must meet some number of every few deadlines, such as 3 of any 5. It simulates one processor, and keeps each task's recent hits and misses in one 64-bit word.

- The task with the fewest misses to spare runs first, and preempts any other. A tie goes to the earlier deadline, then to the job that had the last tick, and then to the task that was listed first. So an exact tie never interrupts a job.
- A job is dropped at the first moment that it can no longer finish. If it's queued behind an earlier job of its task, it waits for that one's outcome.
- Each broken promise is reported with the jobs that were competing for the processor.
- A forecast says whether the promises hold for ever, and a task's headroom says how far its cost can grow.

## Using it
Add this folder to your program with `stet add DIR plow/deadlines`. Your program may say `must not panic`. Its first release then takes longer, since it proves the package's calls again.

```stet
import plow/deadlines { Promise, Scheduler, Task }

fn main() {
  names = ["blade", "spreader"]
  var scheduler = Scheduler.new([
    Task.new(Promise { hits: 1, window: 1 }, period: 10, cost: 6),
    Task.new(Promise { hits: 2, window: 3 }, period: 10, cost: 5),
  ])

  while scheduler.next_violation(20) is some(violation) {
    last = violation.outcome
    Console.print("{names[last.job.task]} broke its promise at {last.time}: {last.history}")
    for job in violation.competing { Console.print("  against {names[job.task]}") }
  }
}
```
That prints the window of outcomes oldest first, with + for a hit and - for a miss:
```text
spreader broke its promise at 16: +--
  against blade
```

| Call | What it does |
|-|-|
| `Task.new(promise, period, cost)` | Declares a task whose jobs are each due at the next release. Its `deadline` and `start` can be set too, as in `Task { ..task, deadline: 4 }`. |
| `Promise.of(hits, window)` | Checks numbers from outside, and returns none unless 1 ≤ hits ≤ window ≤ 64. |
| `Scheduler.new(tasks)` | Starts at time 0. A task is known by its position in the list. |
| `next_violation(until)` | Runs until a promise is broken, or returns none at that time. Call it again to go on. |
| `run_until(until)` | Runs up to that time, and returns all the violations. |
| `step(until)` | Returns one event at a time: `:ran(run)`, or `:settled(outcome)` for a hit or a miss. |
| `competing_with(job)` | Lists the other jobs that wanted the last tick. Call it before the next `step`. |
| `set_cost(task, cost)` | Changes how long a task's jobs take, apart from one that has already competed for the processor or been dropped. See [Changing a cost](#changing-a-cost). |
| `history(task)`, `tally(task)` | Give a task's recent outcomes and misses to spare, and its totals. |
| `forecast(limit)` | Says what will happen if no cost changes again. |
| `headroom(task, ceiling, limit)` | Says how far a task's cost can grow and stay safe. |

A tick is any length that you like, and times go up to 2^60. A `History` also works by itself, with `record`, `spare` and `is_broken`, if you have a scheduler of your own.

The policy is greedy. It may skip a job that has misses to spare even when there's time for every job, and under overload it may break a promise that some other schedule would keep. There's no overload if each task's cost, divided by the shorter of its period and its deadline, adds up to at most 1. That's for costs that don't change: a job that keeps its old cost can overload the processor for a while.

demo/main.stet drives a snowplow into a storm: `stet build demo/main.stet -o tmp/demo && tmp/demo`.

## Changing a cost
**Running to a time drops a too-long job that's released just then,** before you can lower its cost. So to make just one job too long for its deadline, set the cost back *before* its task's next release. The demo's radar is task 1, with a period of 25:

```stet
var violations = scheduler.run_until(1000)
scheduler.set_cost(1, 26)                // The job that's released at 1000 is too long.
violations += scheduler.run_until(1024)  // This stops one tick before the next release.
scheduler.set_cost(1, 4)
```
The radar can spare that one job. With 1025 in place of 1024, the next job is dropped too, and the promise is broken.

## Forecasts
`forecast(limit)` runs a copy of the scheduler from just where it stands, so asking changes nothing. It looks no further than `run_until(limit)` would, and doesn't report an outcome that's already recorded.

```stet
match scheduler.forecast(1_000_000).verdict {
  :safe => Console.print("no promise will ever be broken at these costs")
  :broken(earliest) => Console.print("a promise is broken at {earliest.outcome.time}")
  :unknown => Console.print("no violation and no cycle by the limit")
}
```

**Safe is for exactly these costs,** and not for jobs that finish early, so worst-case costs aren't enough. The demo's snowplow is safe with a cost of 16 for the radar. Lower the position report's cost from 8 to 7, and the radar's job 39 breaks its promise at 985. A [light](#light-loads) set does stay safe with lower costs.

**A verdict or a headroom is for just this order of the tasks and these starts,** unless the set is light at the cost in question. The radar's headroom is 16, but it's 17 with the radar listed first, and 15 if the blade starts at 1. The snowplow is light with a radar of up to 8, so that much holds in any order and with any starts.

A *round* is the least common multiple of the periods, or 1 with no tasks. Rounds are counted from the *base*, which is the present time or the latest start, whichever is later. The schedule has *repeated* when, at a round's end, every task stands as it did at the base or at one earlier round's end: it has the same window of outcomes, and its oldest open job is as far from its release, with as much work left. The same task must also be next to run, since an exact tie depends on which job had the last tick. The *cycle* is the shortest such gap. A forecast goes on past any violation, until it finds the cycle or reaches the limit.

| Field | What it has |
|-|-|
| `verdict` | `:broken` with the earliest violation's whole report, or else `:safe` if the cycle was found or the scheduler is light, or else `:unknown`. |
| `first_violations[task]` | The job, time and history of the task's first violation, if one was found. If the cycle was found too, or the verdict is safe, a task with none never breaks its promise. |
| `cycle` | None unless it was found. |
| `cycle.ticks` | Its length. |
| `cycle.tallies[task]` | The task's hits, misses and violations in one cycle, once the schedule repeats. |
| `cycle.fewest_spare[task]` | The fewest misses that the task will ever have to spare, counting the present moment. |

**Which limit is enough.** If the schedule has repeated by round j, any limit of at least the base plus 4j rounds finds the cycle, and a greater limit takes no longer. A smaller one may or may not find it. The clock ends at 2^60 (`max_time`), so a round that's longer than 2^60 minus the base gives no cycle, and the verdict is broken or unknown unless the scheduler is light. A forecast that looks for a cycle and finds none handles the jobs up to the limit, so give one that you can wait for. The cycle can be very far off if the periods have few factors in common, and also in an overload with long windows or many tasks, even if the round is short.

## Light loads
A task's *share* is its cost divided by the shorter of its period and its deadline, rounded up to a whole billionth. A scheduler is *light* if its clock is at 0, it has recorded no outcome, and the shares at the present costs add up to at most 1.

A light scheduler forecasts safe with any limit. If no round ends by the limit, it answers at once, with no cycle. Otherwise it still looks for the cycle, which can take long, so ask for `forecast(0)` if you only want to know that a light load is safe.

**Any other scheduler is safe only once its cycle is found,** however little of the processor it uses. So ask before you run it: once the clock has moved or an outcome is recorded, the same tasks may be unknown. Rounding counts too. Three tasks that each take exactly a third aren't light.

## Headroom
`headroom(task, ceiling, limit)` forecasts each cost from the task's present one up to the ceiling, as if `set_cost` had just set it, and stops at the first that isn't safe. A higher cost may be safe again, which doesn't count. The costs that leave the scheduler light are counted as safe all at once, without looking ahead.

| Field | What it has |
|-|-|
| `cost` | The last safe cost. It's none if the present cost isn't safe, or is over the ceiling. |
| `stopped_by` | `:ceiling`, `:broken(cost, violation)` with that cost's earliest report, or `:unknown(cost)`. |

## Speed
Time jumps from one event to the next, and each takes about log n steps for n tasks. On an overloaded processor, bench/main.stet measured about 60 ns a job with 4 tasks, 130 ns with 1,000 and 800 ns with a million, which took 330 MB.

A report takes about log n steps for each job that it lists. It may list one for every task, and `run_until` keeps all of those lists, so use `next_violation` for a long overload. To skip making them, use `step`, and test each outcome with `is_violation()`.

A forecast takes about one and a half times as long as running over the same time. Its memory depends on the number of tasks, and not on the time that it covers. Headroom makes a forecast for every cost that it tries beyond the light ones, so a longer tick is quicker, though it leaves out the costs in between. The demo's radar took 0.05 s with a tick of a microsecond, and a minute with a tick of a nanosecond.

## What's proved
These hold for any mix of `step`, `next_violation`, `run_until` and `set_cost`, wherever the caller stops. They're stated in rules.stet, traces.stet and proved.stet.

**The schedule**
- No released job has fewer misses to spare than the one that's running, or as few and an earlier deadline. An exact tie goes to the job that had the last tick, and not to its task's next job. The order of the tasks settles any other tie.
- An unfinished job loses the processor only to one with fewer misses to spare, or with as few and an earlier deadline.
- Where you stop the clock makes no difference to which job runs. If costs change on the way, that's only tested.
- A job gets time only if it's been released and can still finish. It's dropped only if it can't, and at the first moment that it can't.
- The processor is idle only while no released job is waiting.

**The record**
- A task's jobs are recorded once each and in order, and a job is a hit exactly when it got all of its time by its deadline. Of the outcomes that are due at one time, the first task's comes next.
- After a run of any length, `history(task)` has that task's last 64 outcomes, and `tally(task)` counts all of its hits, misses and violations.
- A task with n misses to spare keeps its promise through n more misses in a row, and not through n + 1. One whose promise is already broken has none.

**The reports**
- An outcome is a violation exactly when too many of the jobs in its window didn't finish.
- `next_violation` and `run_until` return one report for each violation on their way, in order, and no others. Each has that outcome's job, time and history. `next_violation` stops right at the first.
- Those reports, and `competing_with`, list just the other jobs that wanted the last tick, once each and most urgent first. The one that had that tick is ahead of those that tie with it, even if it has just finished, and other ties are in the order of the tasks.

**Forecasts and headroom**

These hold however long the scheduler then runs, and by whichever calls, if no cost changes (future.stet and demand.stet). They include the safe answers that come from being light.
- After a safe verdict, there's never a new violation.
- If the cycle was found, a task with no first violation never has one, and no task ever has fewer misses to spare than the forecast says.
- If you set a task's cost right now, to anything from its present cost up to its headroom, there's never a new violation.
- A headroom is either the ceiling, or one less than the cost that's said to have stopped it.

**Light loads**
- A new scheduler whose shares add up to at most 1 forecasts safe, with any limit.
- It never breaks a promise, whatever the order and the starts. That holds even if costs change at any time, so long as none goes above what it was at first.

**The calls**
- `step`, `next_violation`, `run_until`, `forecast` and `headroom` always return, and `step` never allocates.
- Once `run_until` returns, or `step` or `next_violation` returns none, the clock has reached `until` and no outcome is still due.
- No call panics if there's enough memory, its task is in the list, its times and limits are from 0 to 2^60, its periods, costs, ceilings and deadlines are from 1 to 2^60, and the age given to `was_hit` is from 0 to 63.

## Where the proofs stop
- The rules about the schedule and the competing jobs are about each task's oldest job that has no outcome. A job that's queued behind it doesn't compete, and isn't dropped, until its turn. So its task can seem to have a miss to spare that's already lost.
- The jobs before a task's first are taken to be hits.
- Beyond the light costs, a headroom doesn't cover a cost that's set later or a lower cost. It never covers raising two tasks' costs. The demo's radar has a headroom of 16 ms at time 0, but breaks its promise if that cost is set at 55 ms.
- A headroom covers only whole ticks. With a tick of a microsecond, that radar's is 15 ms, since 15.001 ms breaks its promise.
- Nothing limits how long a call takes, or how much memory its reports need. The figures under Speed are only measured.
- Nothing says that promises are kept whenever some schedule could keep them, and that isn't so.

## What's only tested
That no promise is broken if there's no overload and no cost changes, where only rounding keeps the load from being light, that long jobs and idle time are crossed in a few steps, that tasks which aren't competing hardly slow a call down (test/bystanders.stet), that a program which says `must not panic` can be released with the package (test/release.sh), how a history or a promise is printed, and the demo.

The proofs share the code's reading of the spec, so the scheduler is also compared with a model that goes tick by tick (tests/model.tests). That checks each call's answer and the state that it leaves, even for a caller who stops between two outcomes, changes a cost and goes on by another call. test/large.stet runs a million tasks, test/crowded.stet has them all in one report, and test/sparse.stet times half a million short reports among them.

A forecast is proved right when it says "safe", but not when it says "broken" or "unknown". These are only tested:
- It finds the cycle when its limit is enough (see Forecasts), and looks no further than that limit.
- The violations that it gives are real and the earliest, and list the right competing jobs.
- The cycle's length and counts are right, and each task really gets down to its fewest misses to spare.
- A headroom isn't too low: the cost that stops it really is broken or unknown.
- A scheduler is still light after calls at time 0 that record nothing, and its quick answers are quick. A light forecast lists no first violation.

tests/futures.tests compares all of that with the model running on, from any starting point, and test/foresight.stet tries a million tasks and millions of rounds.

## What's checked at run time
Arguments. A number outside its type's range, or a task that isn't in the list, is a panic.
