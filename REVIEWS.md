# Reviews

A task is written (hits of window, period, cost). Its deadline is its period and its start is 0, unless given. Tasks are a, b, c, d in order, and b1 is b's job number 1. The snowplow is (4 of 5, 20, 6), (2 of 3, 25, 4), (3 of 5, 40, 8), (1 of 4, 50, 8).

## 2027-01-07, at c3869ae
**I found no bug in the code.** README.md could mislead on points 1 to 4 below.

### What I tried
All of it was through a separate program that adds the package as README.md says.
- About 30,000 random sessions agreed with a model of my own in every report, history and tally. They had many exact ties, windows up to 64, queued jobs, changes of cost between outcomes, stops in the past, and times up to 2^60.
- So did their 11,000 forecasts, each with a short limit, the base plus 4j rounds and 2^60, and their 7,000 headrooms.
- About 65,000 task sets that fill the processor or nearly, with no overload, broke no promise.
- No tasks, a million and one tied tasks (3 s), the largest numbers, README.md's first example, and the demo.

### For the owner to decide
I saw each of these. None breaks a rule of the spec or the tickets, but each could hurt a user.

1. **A headroom says nothing about costs between whole ticks.** The demo prints "radar's headroom: up to 16 ms". With a tick of a microsecond, the same snowplow's is 15 ms: a radar of 15.001 ms breaks its promise at b12, at 310 ms, and so does one of 15.5 ms.
2. **A headroom holds only for a cost that's set at once.** The new snowplow's b has a headroom of 16. Run to time 55, and then set b's cost to 16: b15 breaks its promise at 385, with `-+-`. A storm may begin at any time. Should there be a headroom that allows for that?
3. **A forecast or a headroom can run for many minutes even with a short round.** (45 of 60, 20, 6), (5 of 10, 25, 4), (20 of 60, 40, 8), (30 of 40, 50, 8) is the snowplow with longer windows, and its round is 200. The demo's call, `headroom(1, 25, max_time)`, hadn't returned after 400 s. With a limit of 10^8 it says in a second that cost 13 is unknown, and my model found no repeat in 100,000 rounds at that cost either. Of 74 such snowplows, 11 took over 10 s. Should there be a limit on work, as well as on time?
4. **Changing costs can break a promise, though the load is never over 1.** Take (1 of 1, 10, 9), and (1 of 1, 10, 1) with start 5. At time 11, set a's cost to 1, and then b's to 9. Either pair of costs is safe from time 0, but a1 keeps its old cost, and b1 breaks its promise at 17.
5. **A queued job that's already hopeless doesn't yet count as a miss.** (1 of 2, 4, 6) with deadline 6 is safe alone. Add (1 of 1, 50, 1) with start 5, which could wait until 54. It takes a0's last tick, since a still seems to have a miss to spare, and a1 breaks its promise at 6. This was settled earlier as a rule.
6. **The greedy order loses jobs, and promises, that could be kept.** (1 of 2, 1, 1), (1 of 4, 1, 1), (1 of 4, 1, 1) breaks at c3, time 4, though taking turns as a, b, a, c keeps all three. With (1 of 1, 100, 10), (1 of 64, 2, 1), b misses 5 jobs in a row at a load of 0.6. The spec asks for this order.
7. **A report can list a job that had no part in the miss.** With (1 of 1, 9, 2), and (1 of 1, 9, 3) with deadline 2 and start 2, b0 could never finish, but is reported against a0. NOTES.md has this as a rule.
