#!/bin/sh
# Releases a program that forbids panics, with the package added as README.md shows. Such a program
# has to prove the package's guards for itself, so the package's own proofs don't show that it can.
set -eu

package=$PWD
caller=$(mktemp -d)
trap 'rm -rf "$caller"' EXIT
cd "$caller"
stet new . tool empty
stet add "$package" plow/deadlines

cat > src/main.stet <<'END'
must not panic

import plow/deadlines { Promise, Scheduler, Task }

fn main() {
  var scheduler = Scheduler.new([Task.new(Promise { hits: 1, window: 1 }, period: 10, cost: 6)])
  _ = scheduler.run_until(20)
}
END

stet release
out/main

# This one makes every call, with any arguments that README.md allows.
cat > src/main.stet <<'END'
must not panic

import plow/deadlines { History, Promise, Scheduler, Span, Task, Time }

fn use_history(recorded: History, age: Int) {
  var history = copy recorded
  if 0 <= age < 64 { _ = history.was_hit(age) }
  history.record(age > 0)
  _ = (history.recent_hits(), history.is_broken(), history.spare())
  Console.print("{history.promise}: {history}")
}

fn use_scheduler(take scheduler: Scheduler, task: Size, cost: Span, until: Time) {
  if task >= scheduler.task_count() { return }

  use_history(scheduler.history(task), until)
  _ = (scheduler.tally(task), scheduler.forecast(until), scheduler.headroom(task, cost, until))
  scheduler.set_cost(task, cost)
  if scheduler.step(until) is some(:settled(outcome)) {
    _ = (outcome.is_hit(), outcome.is_violation(), outcome.job.hopeless_at())
    _ = scheduler.competing_with(outcome.job)
  }

  _ = scheduler.next_violation(until)
  _ = scheduler.run_until(until)
}

fn main() {
  numbers = Env.args().filter_map(arg => Span.of(try arg.to_int()))
  [hits, window, period, cost, deadline, start, until] = numbers else return
  promise = Promise.of(hits, window) else return
  task = Task.new(promise, period, cost)
  use_scheduler(Scheduler.new([task, Task { ..task, deadline, start }]), 1, cost, until)
}
END

stet release
test "$(out/main 2 3 10 6 7 1 50)" = "2 of 3: +++"
