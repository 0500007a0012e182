# Reviews

A task is written (hits of window, period, cost). Its deadline is its period and its start is 0, unless given. Tasks are a, b, c, d in order, and b1 is b's job number 1. The snowplow is (4 of 5, 20, 6), (2 of 3, 25, 4), (3 of 5, 40, 8), (1 of 4, 50, 8).

## 2027-01-07, at c3869ae
**I found no bug in the code.** README.md could mislead on points 1 to 4 below.

### What I tried
All of it was through a separate program that adds the package as README.md says.
- About 30,000 random sessions agreed with a model of my own in every report, history and tally. They had many exact ties, windows up to 64, queued jobs, changes of cost between outcomes, stops in the past, and times up to 2^60.
- So did their 11,000 forecasts, each with a short limit, the base plus 4j rounds and 2^60, and their 7,000 headrooms.
- About 65,000 task sets that fill the processor or nearly, with no overload, broke no promise.
- No tasks, a million and one tied tasks (3 s), the largest numbers, README.md's first example, and the demo.

### For the owner to decide
I saw each of these. None breaks a rule of the spec or the tickets, but each could hurt a user.

1. **A headroom says nothing about costs between whole ticks.** The demo prints "radar's headroom: up to 16 ms". With a tick of a microsecond, the same snowplow's is 15 ms: a radar of 15.001 ms breaks its promise at b12, at 310 ms, and so does one of 15.5 ms.
2. **A headroom holds only for a cost that's set at once.** The new snowplow's b has a headroom of 16. Run to time 55, and then set b's cost to 16: b15 breaks its promise at 385, with `-+-`. A storm may begin at any time. Should there be a headroom that allows for that?
3. **A forecast or a headroom can run for many minutes even with a short round.** (45 of 60, 20, 6), (5 of 10, 25, 4), (20 of 60, 40, 8), (30 of 40, 50, 8) is the snowplow with longer windows, and its round is 200. The demo's call, `headroom(1, 25, max_time)`, hadn't returned after 400 s. With a limit of 10^8 it says in a second that cost 13 is unknown, and my model found no repeat in 100,000 rounds at that cost either. Of 74 such snowplows, 11 took over 10 s. Should there be a limit on work, as well as on time?
4. **Changing costs can break a promise, though the load is never over 1.** Take (1 of 1, 10, 9), and (1 of 1, 10, 1) with start 5. At time 11, set a's cost to 1, and then b's to 9. Either pair of costs is safe from time 0, but a1 keeps its old cost, and b1 breaks its promise at 17.
5. **A queued job that's already hopeless doesn't yet count as a miss.** (1 of 2, 4, 6) with deadline 6 is safe alone. Add (1 of 1, 50, 1) with start 5, which could wait until 54. It takes a0's last tick, since a still seems to have a miss to spare, and a1 breaks its promise at 6. This was settled earlier as a rule.
6. **The greedy order loses jobs, and promises, that could be kept.** (1 of 2, 1, 1), (1 of 4, 1, 1), (1 of 4, 1, 1) breaks at c3, time 4, though taking turns as a, b, a, c keeps all three. With (1 of 1, 100, 10), (1 of 64, 2, 1), b misses 5 jobs in a row at a load of 0.6. The spec asks for this order.
7. **A report can list a job that had no part in the miss.** With (1 of 1, 9, 2), and (1 of 1, 9, 3) with deadline 2 and start 2, b0 could never finish, but is reported against a0. NOTES.md has this as a rule.

## 2027-01-07, at 368f3e9
**I found no bug.** I looked where the review above didn't.

### What I tried
- **Every small pair.** That's 9.4 million pairs of tasks, with windows up to 3, periods and costs up to 4, deadlines up to 8 and starts up to 3. With a limit of exactly the base plus 4j rounds, each forecast had the verdict, first violations, cycle and counts that running on showed. So did 3 million random sets with many ties, and about 200,000 whose jobs last many rounds. I passed over 35 that hadn't repeated by round 3,000.
- **Single events.** About 300,000 calls, most of them `step`, agreed with a model of my own in every field of every event, and in `competing_with` after each call. They included going back to a copy of the scheduler, and clocks that cross 2^31, 2^32, 2^53 and 2^56.
- **Other builds.** Those calls gave the same answers in a native build, a `--dev` build, JavaScript and Wasm.
- **Shipping.** `stet release` passes for the package and for README.md's first example, and so does `stet prove deps` in a caller. But see point 11.
- **Long runs.** Memory stayed under 15 MB through 135 million jobs, a forecast as long, and 20 million changes of cost. The benchmark was near README.md's figures in one run of two, and twice as slow with a million tasks in the other.
- A `History` by itself, and README.md's example of a forecast.

### For the owner to decide
I saw each of these. None is a wrong answer by README.md and NOTES.md, but each could hurt a user. The numbers go on from the list above.

8. **A lower cost can come too late for a job that's released just then.** Run the snowplow to 1000, set b's cost to 26, run to 1025, and set it back to 4. That's meant as one bad job, which b can spare. But `run_until(1025)` has already dropped b41 at its release, for the old cost, so b breaks its promise at 1025 with `+--`, and again at 1054. With a cost of 25, b41 does get the new cost, and nothing breaks. Nor does it if the cost is set back at 1024. The demo changes its weather in this way, so its readers may too.
9. **A safe verdict doesn't cover jobs that finish early.** The snowplow is safe with a cost of 16 for b. Make d *cheaper*, 7 in place of 8, and b39 breaks its promise at 985 with `-+-`. Someone who enters worst-case costs, as is usual, will read "safe" as more than it says. README.md warns of a lower cost only for a headroom.
10. **A headroom depends on the order of the list, and on the exact starts.** The radar's is 16 in the order a, b, c, d, but 17 in the order b, a, c, d, and 15 in 14 of the 24 orders. It's also 15 if a starts at 1. So a headroom is no margin for a system whose tasks may start in any phase.
11. **A program that says `must not panic` can't be released with the package.** Add it as README.md says, and write a `main` that just makes a scheduler of (1 of 1, 10, 6) and calls `run_until(20)`. `stet release` fails with `unproved` at `Scheduler.new`, though README.md says that no call panics. The same file is proved in a subfolder of the package, so this may be a limit of the toolchain. With `must only panic explicitly` it's released. I saw no panic.
12. **An easy load may never be called safe.** Three tasks of 1 of 1, each costing 1 ms, at 60, 30 and 50 Hz, have a load of 0.14. In nanoseconds their periods are 16,666,667, 33,333,333 and 20,000,000. A forecast says unknown after 7 s with a limit of 2^50, and hadn't returned after 120 s with `max_time`. Nor had one for the snowplow with a one-off job, (1 of 1, 2^60, 200) with deadline 100. README.md warns of long rounds, and the ticket asks for the cycle. Should a set with no overload be safe without one?
13. **`run_until` can use far more memory than the tasks do.** With 5,000 tasks of (1 of 1, 100, 1), `run_until(100)` took 1.1 GB for one period's 4,900 reports. README.md advises `next_violation` only for a long overload.
14. **The open question in NOTES.md matters, and I'd answer it as the notes do.** Take (1 of 1, 3, 1) with deadline 2 and start 5, (1 of 2, 4, 4) with deadline 7, and (1 of 4, 3, 2) with deadline 4 and start 4. By the forecast ticket's words, the schedule has repeated at 29, with a cycle of 12 and no violation for a. But a breaks its promise at 31. The program reports that, and a cycle of 24.
