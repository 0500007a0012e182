// Says what will happen if no cost changes again, by running a copy of the scheduler until its
// schedule repeats.
part of scheduler

// A broken verdict has the earliest violation. A safe one says that there will never be any.
pub type Verdict = broken(Violation) | safe | unknown

// If there's a cycle, a task with no first violation never breaks its promise.
pub data Forecast {
  verdict: Verdict,
  first_violations: List<Outcome?>,  // For each task, the first that was found.
  cycle: Cycle?,
}

pub data Cycle {
  ticks: Span,                // The shortest whole number of rounds in which the schedule repeats.
  tallies: List<Tally>,       // Each task's outcomes in one cycle.
  fewest_spare: List<Spare>,  // The fewest misses that each task has to spare, now or ever again.
}

// Looks ahead from just where the scheduler stands, no further than `run_until(limit)` would go.
pub fn Scheduler.forecast(self, limit: Time) -> Forecast {
  claim terminates

  look_ahead(self, limit, :whole_forecast)
}

// A verdict is known at the first violation, which may be long before the cycle or the limit.
type Goal = whole_forecast | verdict_only

fn look_ahead(take scheduler: Scheduler, limit: Time, goal: Goal) -> Forecast {
  var trial = Trial.new(scheduler, goal)
  cycle = trial.find_cycle(limit)
  if cycle is none { trial.run_until(limit) }

  verdict: Verdict = match trial.earliest {
    some(violation) => :broken(violation)
    none => if cycle is none { :unknown } else { :safe }
  }

  Forecast { verdict, first_violations: trial.first_violations, cycle }
}

// The least common multiple of the periods, or none if that's too long for the clock.
fn Scheduler.round(self) -> Span? {
  var round: Span = 1
  for slot in @slots {
    period = slot.task.period
    round = try Span.of(try (round / round.gcd(period)).checked_mul(period))
  }

  round
}

// The time that rounds are counted from.
fn Scheduler.base(self) -> Time {
  var base = @now
  for slot in @slots { base = max(base, slot.task.start) }
  base
}

// A copy of a scheduler, and what has been seen since it was made.
type Trial {
  scheduler: Scheduler,
  goal: Goal,
  earliest: Violation? = none,
  first_violations: List<Outcome?>,
  fewest_spare: List<Spare>,
}
  claim @first_violations.size == @scheduler.slots.size
  claim @fewest_spare.size == @scheduler.slots.size

fn Trial.new(take scheduler: Scheduler, goal: Goal) -> Trial {
  first_violations = List<Outcome?>.filled(scheduler.task_count(), none)
  fewest_spare: List<Spare> = scheduler.slots.map(slot => slot.history.spare())
  Trial { scheduler, goal, first_violations, fewest_spare }
}

// Runs until the schedule has repeated, the goal is met, or the next round would end after the
// limit.
//
// This is Brent's method. A round's end is compared with just one mark, which moves on whenever the
// time since the base has doubled. If the schedule has repeated by round j, then by round 3j
// there's a mark that's inside the cycle and stays for all of it, so the cycle is found by round
// 4j.
fn Trial.find_cycle(edit self, limit: Time) -> Cycle? {
  round = try @scheduler.round()
  base = @scheduler.base()
  if base > limit { return none }

  @run_until(base)
  if @has_met_goal() { return none }

  var mark = Mark.new(@scheduler)
  loop {
    decreases max_time - @scheduler.now
    invariant mark.time <= @scheduler.now and mark.tallies.size == @scheduler.slots.size

    // A job can last for very many rounds, so those with no outcome are passed over. Every cycle
    // has a round with an outcome, unless there are no tasks.
    start = @scheduler.now
    if @scheduler.task_count() > 0 and not @run_to_outcome(limit) { return none }
    end = start + max(1, @scheduler.now - start).round_up(round)
    if end > limit { return none }

    @run_until(end)
    if @has_met_goal() { return none }

    if mark.is_repeated_by(@scheduler) {
      tallies = mark.tallies_until(@scheduler)
      return Cycle { ticks: end - mark.time, tallies, fewest_spare: @fewest_spare }
    }

    if end - base >= 2 * (mark.time - base) { mark = Mark.new(@scheduler) }
  }
}

fn Trial.has_met_goal(self) -> Bool { @goal == :verdict_only and @earliest is not none }

fn Trial.run_until(edit self, until: Time) {
  claim @scheduler.slots.size == old @scheduler.slots.size
  claim @has_met_goal() or @scheduler.now == max(old @scheduler.now, until)

  while not @has_met_goal() and @step(until) is not none {
    decreases @scheduler.events_left()
  }
}

// Returns whether there was an outcome by that time.
fn Trial.run_to_outcome(edit self, until: Time) -> Bool {
  claim @scheduler.slots.size == old @scheduler.slots.size
  claim @scheduler.now >= old @scheduler.now

  while @step(until) is some(event) {
    decreases @scheduler.events_left()

    if event is :settled(_) { return true }
  }

  false
}

fn Trial.step(edit self, until: Time) -> Event? {
  event = @scheduler.step(until)
  some(:settled(outcome)) = event else return event

  id = outcome.job.task
  @fewest_spare[id] = min(@fewest_spare[id], outcome.history.spare())
  if outcome.is_violation() and @first_violations[id] is none {
    @first_violations[id] = outcome
    if @earliest is none {
      @earliest = Violation { outcome, competing: @scheduler.competing_with(outcome.job) }
    }
  }

  event
}

// How the tasks stood at the base or at a round's end.
type Mark { time: Time, standings: List<Standing>, tallies: List<Tally> }
  claim @standings.size == @tallies.size
  claim every tally in @tallies {
    tally.hits >= 0 and tally.misses >= 0 and tally.violations >= 0
  }

fn Mark.new(scheduler: Scheduler) -> Mark {
  Mark {
    time: scheduler.now,
    standings: scheduler.slots.map(slot => slot.standing(scheduler.now)),
    tallies: scheduler.slots.map(slot => slot.tally),
  }
}

fn Mark.is_repeated_by(self, later: Scheduler) -> Bool {
  proved require later.slots.size == @standings.size

  for id, slot in later.slots {
    if slot.standing(later.now) != @standings[id] { return false }
  }

  true
}

fn Mark.tallies_until(self, later: Scheduler) -> List<Tally> {
  proved require later.slots.size == @tallies.size

  List.filled_by(@tallies.size, id => {
    (before, after) = (@tallies[id], later.tally(id))
    Tally {
      hits: after.hits - before.hits,
      misses: after.misses - before.misses,
      violations: after.violations - before.violations,
    }
  })
}
