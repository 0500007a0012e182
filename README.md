# deadlines

An overload scheduler for tasks that must meet some number of every few deadlines. SPEC.md describes it.
