# Notes

## Open questions about the spec
None.

## Rules that must always hold
1. The task with the fewest misses to spare runs first, and a tie goes to the earlier deadline. An exact tie, in both of those, goes to the job that had the last tick, or else to the task that's listed first.
2. A job that can no longer finish gets no more time, and a job that still can is never dropped.
3. The reported violations match the recorded hits and misses exactly.
4. A task that's said to have n misses to spare can miss its next n jobs and keep its promise, and can't miss n + 1. One whose promise is broken has none.
5. Each job is recorded once, in order, and is a hit only if it got all of its time by its deadline.
6. The processor is never idle while a job that can finish is waiting.
7. A report lists all of the competing jobs, however many there are.
8. These rules hold whichever calls move the clock, and each of those calls returns.
9. A call's work depends on the jobs that it handles and lists. It never visits every task to make a report, or every tick to pass time.
10. Whatever a forecast or a headroom says is what really running on would show. A task that's said never to break its promise never does.
11. Asking for a forecast or a headroom changes nothing: not the clock, the records or any later answer.
12. If the schedule has repeated by round j, a forecast finds the cycle with any limit of at least the base plus 4j rounds, and a greater limit takes no longer. Its memory doesn't grow with the time that it covers.
13. Every cost from a task's present one up to its headroom forecasts safe, and the next cost doesn't, or is over the ceiling.
14. An unfinished job loses the processor only to one with fewer misses to spare, or with as few and an earlier deadline.
15. Where the caller stops the clock makes no difference to which job runs.
16. A light scheduler, as README.md defines it, forecasts safe with any limit, and at once if no round ends by the limit. A headroom counts each cost that leaves it light as safe, without looking ahead.
17. A light scheduler never breaks a promise, whatever the order and the starts, and whenever its costs are lowered.
18. A program that says `must not panic` can be released with the package, whichever calls it makes.

## Other rules that a user would notice
- A promise needs at least one hit, and its window is at most 64 jobs, since the history is one word.
- The jobs before a task's first count as hits. So "3 of any 5" is broken at the third miss, even if the task hasn't had five jobs yet, and a "3 of 3" task that misses only its first job gets three reports.
- A task whose promise is broken ranks with one that's a miss away from breaking its own, so the earlier deadline decides between them.
- The favor on an exact tie is the job's. Its task's next job doesn't inherit it, and a job that loses the processor loses the favor too.
- There's one violation for each run of consecutive jobs that has too few hits, reported at the run's last job. That job may itself be a hit.
- A job's cost is known exactly, and switching between jobs takes no time.
- A job that finishes exactly at its deadline is a hit.
- A miss is recorded when the job is dropped, so its task can rise in priority before that job's deadline.
- A job that's too long for its deadline is accepted, and is dropped at its release.
- A deadline may be longer than the period. A task's jobs then run and are recorded in order, so a later job's miss is recorded only after the earlier job's outcome.
- Until its turn, a job that's queued behind its task's earlier job isn't listed as competing, isn't dropped, and takes any new cost. So its task can seem to have a miss to spare that's already lost, be preempted, and break a promise that it could have kept.
- The competing jobs are those that wanted the tick before the violation, most urgent first. That includes one that finished or was dropped at the same time, and not one that's released just then. A task competes with only its oldest job. For a run that ends with a hit, or a job that's dropped at its release or after being queued, those jobs may have had no part in the miss.
- In a list of competing jobs, the one that had the last tick comes ahead of those that tie with it, even if it has just finished. Other ties are in the order of the tasks.
- Outcomes at the same time come in the order of the tasks. If a cost is changed between two of them, the next is still the first task's that's due, which may now be an earlier task.
- A new cost leaves alone a job that has already competed for the processor. Any other job gets it, even one that was about to be dropped. But running to a time drops a too-long job that's released just then, so a cost that's lowered afterward is too late for it.
- The clock never goes back. Running up to an earlier time doesn't move it, but still returns the outcomes that are already due.
- A forecast is only about outcomes that are still to be recorded. It can be safe even though a promise was broken earlier, or is broken in a task's present window.
- The schedule has repeated only if the same task is also next to run. Two rounds can end with every task standing alike and yet go on differently, because a different job had the last tick.
