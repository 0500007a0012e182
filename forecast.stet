// Says what will happen if no cost changes again, by running a copy of the scheduler.
part of scheduler

// A broken verdict has the earliest violation. A safe one says that there will never be any.
pub type Verdict = broken(Violation) | safe | unknown

pub data Forecast {
  verdict: Verdict,
  first_violations: List<Outcome?>,  // For each task, the first that was found.
}

// Looks ahead from just where the scheduler stands, no further than `run_until(limit)` would go.
pub fn Scheduler.forecast(self, limit: Time) -> Forecast {
  var trial = Trial.new(self)
  trial.run_until(limit)
  Forecast { verdict: trial.verdict(), first_violations: trial.first_violations }
}

// A copy of a scheduler, and what has been seen since it was made.
type Trial { scheduler: Scheduler, earliest: Violation? = none, first_violations: List<Outcome?> }

fn Trial.new(take scheduler: Scheduler) -> Trial {
  first_violations = List<Outcome?>.filled(scheduler.task_count(), none)
  Trial { scheduler, first_violations }
}

fn Trial.verdict(self) -> Verdict {
  if @earliest is some(violation) { :broken(violation) } else { :unknown }
}

fn Trial.run_until(edit self, until: Time) {
  while @step(until) is not none {}
}

fn Trial.step(edit self, until: Time) -> Event? {
  event = @scheduler.step(until)
  some(:settled(outcome)) = event else return event

  id = outcome.job.task
  if outcome.is_violation() and @first_violations[id] is none {
    @first_violations[id] = outcome
    if @earliest is none {
      @earliest = Violation { outcome, competing: @scheduler.competing_with(outcome.job) }
    }
  }

  event
}
