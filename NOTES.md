# Notes

## Open questions about the spec
- **What came before a task's first job?** Taken to be hits. So "3 of any 5" is reported broken at the third miss, even if the task hasn't had five jobs yet.
- **How many misses can a task spare once its promise is broken?** None, the same as a task that's one miss from breaking it, so the earlier deadline decides between them. The textbook policy puts the broken task first, which would let it break the other's promise too.
- **Is a long bad stretch one violation or many?** One for each run of consecutive jobs that has too few hits, reported at the run's last job. That job may itself be a hit.

## Rules that must always hold
1. The task with the fewest misses to spare runs first, and a tie goes to the earlier deadline.
2. A job that can no longer finish gets no more time, and a job that still can is never dropped.
3. The reported violations match the recorded hits and misses exactly.
4. A task that's said to have n misses to spare can miss its next n jobs and keep its promise, and can't miss n + 1.
5. Each job is recorded once, in order, and is a hit only if it got all of its time by its deadline.
6. The processor is never idle while a job that can finish is waiting.
