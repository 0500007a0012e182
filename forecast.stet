// Says what will happen if no cost changes again. trial.stet runs a copy of the scheduler until its
// schedule repeats, and light.stet recognizes a load that's safe without that.
part of scheduler

// A broken verdict has the earliest violation. A safe one says that there will never be any.
pub type Verdict = broken(Violation) | safe | unknown

// If there's a cycle, a task with no first violation never breaks its promise.
pub data Forecast {
  verdict: Verdict,
  first_violations: List<Outcome?>,  // For each task, the first that was found.
  cycle: Cycle?,
}

pub data Cycle {
  ticks: Span,                // The shortest whole number of rounds in which the schedule repeats.
  tallies: List<Tally>,       // Each task's outcomes in one cycle.
  fewest_spare: List<Spare>,  // The fewest misses that each task has to spare, now or ever again.
}

// Looks ahead from just where the scheduler stands, no further than `run_until(limit)` would go.
pub fn Scheduler.forecast(self, limit: Time) -> Forecast {
  claim terminates
  claim result.is_true_of(@state())
  claim if is_light_load(@state()) { result.verdict is :safe }

  look_ahead(self, limit, :whole_forecast)
}

// Every verdict is decided here, for a forecast and for each cost that a headroom tries.
fn look_ahead(take scheduler: Scheduler, limit: Time, goal: Goal) -> Forecast {
  claim result.is_true_of((old scheduler).state())
  claim if is_light_load((old scheduler).state()) { result.verdict is :safe }

  is_light = scheduler.is_light()
  var trial = Trial.new(scheduler, goal)
  cycle = trial.find_cycle(limit)

  // A light load has no violation to look for, and a cycle has shown all that will ever happen.
  if not is_light and cycle is none { trial.run_until(limit) }

  verdict: Verdict = if is_light {
    :safe
  } else if trial.earliest is some(violation) {
    :broken(violation)
  } else if cycle is not none {
    :safe
  } else {
    :unknown
  }

  Forecast { verdict, first_violations: trial.first_violations, cycle }
}

// Nothing that it says will never happen ever does, however the scheduler runs on from that state.
spec fn Forecast.is_true_of(self, start: State) -> Bool {
  @first_violations.size == start.slots.size
    and (if @verdict is :safe { is_safe(start) })
    and (if @cycle is some(cycle) { cycle.is_true_of(start, @first_violations) })
}

spec fn Cycle.is_true_of(self, start: State, first_violations: [Outcome?]) -> Bool {
  @fewest_spare.size == start.slots.size
    and (every id, fewest in @fewest_spare { always_spares(start, id, fewest) })
    and every id, first in first_violations { first is not none or never_breaks(start, id) }
}
