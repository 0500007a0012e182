# Notes

## Rules that must always hold
1. The released job whose task has the fewest misses to spare runs, and a tie goes to the earlier deadline. An exact tie, in both of those, goes to the job that had the last tick, or else to the task that's listed first. So only a more urgent job interrupts another, and the processor is never idle while a job that can finish is waiting.
2. A job that can no longer finish gets no more time, and a job that still can is never dropped.
3. Each job is recorded once, in order, and is a hit only if it got all of its time by its deadline.
4. The reported violations match the recorded hits and misses exactly, and each report lists all of the competing jobs, however many there are.
5. A task that's said to have n misses to spare can miss its next n jobs and keep its promise, and can't miss n + 1. One whose promise is broken has none.
6. Which calls move the clock, and where they stop it, makes no difference to these rules or to which job runs. Each of those calls returns.
7. A call's work depends on the jobs that it handles and lists. It never visits every task to make a report, or every tick to pass time.
8. Whatever a forecast or a headroom says is what really running on would show, so a task that's said never to break its promise never does. Every cost from a task's present one up to its headroom forecasts safe, and the next cost doesn't, or is over the ceiling. A light scheduler, as README.md defines it, never breaks a promise, whatever the order and the starts, and whenever its costs are lowered.
9. Asking for a forecast or a headroom changes nothing: not the clock, the records or any later answer.
10. If the schedule has repeated by round j, a forecast finds the cycle with any limit of at least the base plus 4j rounds, and a greater limit takes no longer. Its memory doesn't grow with the time that it covers.
11. A light scheduler forecasts safe with any limit, and at once if no round ends by the limit. A headroom counts each cost that leaves it light as safe, without looking ahead.
12. A program that says `must not panic` can be released with the package, whichever calls it makes.

## Other rules that a user would notice
- A job's cost is known exactly, and switching between jobs takes no time.
- A job that finishes exactly at its deadline is a hit.
- A miss is recorded when the job is dropped, so its task can rise in priority before that job's deadline.
- A job that loses the processor loses its favor on an exact tie too.
- A deadline may be longer than the period. A job that's then queued behind its task's earlier job takes any new cost until its turn.
- There's one violation for each run of consecutive jobs that has too few hits, reported at the run's last job, which may itself be a hit. So a "3 of 3" task that misses only its first job gets three reports.
- The competing jobs include one that finished or was dropped at the time of the violation, and not one that's released just then. For a run that ends with a hit, or a job that's dropped at its release or after being queued, they may have had no part in the miss.
- If a cost is changed between two outcomes at the same time, the next is still the first task's that's due, which may now be an earlier task. A job that was about to be dropped gets the new cost, unless it has competed.
- The clock never goes back. Running up to an earlier time doesn't move it, but still returns the outcomes that are already due.
- A forecast can be safe even though a promise was broken earlier, or is broken in a task's present window.
