// Asks for forecasts and headroom with a million tasks, and over millions of rounds.
import deadlines { Promise, Scheduler, Task, max_time }

const count = 1_000_000

// All but one task break their promises at once. Listing the competing jobs for each of them, and
// not just for the earliest, would take hours.
fn is_crowd_listed_once() -> Bool {
  task = Task.new(Promise { hits: 1, window: 1 }, 1, 1)
  forecast = Scheduler.new(List.filled(count, task)).forecast(max_time)
  forecast.verdict is :broken(earliest)
    and earliest.competing.size == count - 1
    and forecast.first_violations.count(first => first?.time == 1) == count - 1
}

// Each job finishes a tick later than the last, until ten million ticks of slack are gone.
fn is_slow_drift_found() -> Bool {
  deadline = 10_000_000
  task = Task { ..Task.new(Promise { hits: 1, window: 1 }, 2, 3), deadline }
  forecast = Scheduler.new([task]).forecast(max_time)
  forecast.first_violations[0]?.job.number == deadline - 2 and forecast.cycle?.ticks == 6
}

// Each share rounds up to 999 billionths. No two periods are alike, so no round ever ends.
fn is_light_crowd_safe() -> Bool {
  promise = Promise { hits: 1, window: 1 }
  plow = Scheduler.new(List.filled_by(count, id => Task.new(promise, 1_000_000_000 + id, 999)))
  forecast = plow.forecast(max_time)
  headroom = plow.headroom(0, max_time, 0)
  forecast.verdict == :safe and forecast.cycle is none and headroom.cost == 999 + count
}

fn main() {
  if not is_crowd_listed_once() { panic("a crowd has the wrong forecast") }
  if not is_slow_drift_found() { panic("a task that falls behind has the wrong forecast") }
  if not is_light_crowd_safe() { panic("a light crowd has the wrong forecast or headroom") }
}
