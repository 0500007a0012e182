// Forecasts and then runs a million tasks, on a processor that has time for a quarter of their
// jobs. Each needs 1 of any 4, so every promise is kept only if they take turns exactly.
import deadlines { Cycle, Promise, Scheduler, Tally, Task, max_time }

const count = 1_000_000
const period = count / 4
const one_turn = Tally { hits: 1, misses: 3, violations: 0 }

fn are_turns_safe(plow: Scheduler) -> Bool {
  forecast = plow.forecast(max_time)
  tallies = List.filled(count, one_turn)
  forecast.verdict == :safe
    and forecast.cycle == Cycle { ticks: 4 * period, tallies, fewest_spare: List.filled(count, 0) }
}

fn is_turn_full(plow: Scheduler) -> Bool {
  headroom = plow.headroom(0, max_time, max_time)
  headroom.cost == 1 and headroom.stopped_by is :broken(2, _)
}

fn main() {
  var plow = Scheduler.new(List.filled(count, Task.new(Promise { hits: 1, window: 4 }, period, 1)))
  if not are_turns_safe(plow) { panic("the forecast is wrong") }
  if not is_turn_full(plow) { panic("the headroom is wrong") }

  violations = plow.run_until(4 * period)
  if not violations.is_empty() { panic("{violations.size} promises were broken") }
  for id in 0..count {
    tally = plow.tally(id)
    if tally != one_turn {
      panic("task {id} has {tally.hits} hits and {tally.misses} misses")
    }
  }
}
