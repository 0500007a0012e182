// Runs a copy of the scheduler ahead for a forecast, and notes what happens to it.
part of scheduler

// A verdict is known at the first violation, which may be long before the cycle or the limit.
type Goal = whole_forecast | verdict_only

// A copy of a scheduler, and what has been seen since it was made.
type Trial {
  scheduler: Scheduler,
  goal: Goal,
  earliest: Violation? = none,
  first_violations: List<Outcome?>,
  fewest_spare: List<Spare>,
  progress: ProofOnly<Progress>,
}
  claim @first_violations.size == @scheduler.slots.size
  claim @fewest_spare.size == @scheduler.slots.size
  claim is_consistent(@progress.start)
  claim is_reached(@progress.start, @progress.moves, @scheduler.state())
  claim every first in @first_violations { first is none or @earliest is not none }
  claim every id, first in @first_violations {
    (first is none) == (violations_in(@progress.start, @progress.moves, id) == 0)
  }
  claim every id, fewest in @fewest_spare {
    fewest == fewest_spare_in(@progress.start, @progress.moves, id)
  }

fn Trial.new(take scheduler: Scheduler, goal: Goal) -> Trial {
  first_violations = List<Outcome?>.filled(scheduler.task_count(), none)
  fewest_spare: List<Spare> = scheduler.slots.map(slot => slot.job.spare)
  spec progress = Progress { start: scheduler.state(), moves: 0 }
  Trial { scheduler, goal, first_violations, fewest_spare, progress: proof_only(progress) }
}

// Runs until the schedule has repeated, the goal is met, or no more rounds end by the limit.
//
// This is Brent's method. A round's end is compared with just one mark, which moves on whenever the
// time since the base has doubled. If the schedule has repeated by round j, the cycle is at most j
// rounds long, and the standings of round j and later all come round again (see `Standing`). By
// round 3j there's a mark on one of those, which stays for a whole cycle, so that's found by 4j.
fn Trial.find_cycle(edit self, limit: Time) -> Cycle? {
  claim @progress.start == old @progress.start
  claim if result is some(cycle) { cycle.is_true_of(@progress.start, @first_violations) }

  round = try @scheduler.round()
  base = @scheduler.base()
  if base + round > limit { return none }

  @run_until(base)
  if @has_met_goal() { return none }

  var mark = Mark.new(@scheduler)
  spec var marked = @progress.moves
  loop {
    decreases max_time - @scheduler.now
    invariant @progress.start == old @progress.start and mark.is_after(@progress.start, marked)
    invariant 0 <= @scheduler.now - mark.time <= @progress.moves - marked

    // A job can last for very many rounds, so those with no outcome are passed over. Every cycle
    // has a round with an outcome, unless there are no tasks.
    start = @scheduler.now
    if @scheduler.task_count() > 0 and not @run_to_outcome(limit) { return none }
    end = start + max(1, @scheduler.now - start).round_up(round)
    if end > limit { return none }

    @run_until(end)
    if @has_met_goal() { return none }

    if mark.is_repeated_by(@scheduler) {
      proof mark_shows_all(mark, marked, self)
      tallies = mark.tallies_until(@scheduler)
      return Cycle { ticks: end - mark.time, tallies, fewest_spare: @fewest_spare }
    }

    if end - base >= 2 * (mark.time - base) {
      mark = Mark.new(@scheduler)
      spec marked = @progress.moves
    }
  }
}

fn Trial.has_met_goal(self) -> Bool { @goal == :verdict_only and @earliest is not none }

fn Trial.run_until(edit self, until: Time) {
  claim @has_run_on_from(old self)
  claim @has_met_goal() or @scheduler.now == max(old @scheduler.now, until)

  while not @has_met_goal() and @step(until) is not none {
    decreases @scheduler.events_left()
  }
}

// Returns whether there was an outcome by that time.
fn Trial.run_to_outcome(edit self, until: Time) -> Bool {
  claim @has_run_on_from(old self)

  while @step(until) is some(event) {
    decreases @scheduler.events_left()

    if event is :settled(_) { return true }
  }

  false
}

fn Trial.step(edit self, until: Time) -> Event? {
  claim @has_run_on_from(old self) and @scheduler.now <= max(old @scheduler.now, until)
  claim if result is none {
    @scheduler.now >= until
  } else {
    @scheduler.events_left() < (old @scheduler).events_left()
  }

  spec before = @scheduler.state()
  event = @scheduler.step(until)
  proof step_makes_moves(@progress.start, @progress.moves, before, event, @scheduler.state())
  spec moves = @progress.moves + moves_in_step(before, event, @scheduler.state())
  @progress = proof_only(Progress { start: @progress.start, moves })
  some(:settled(outcome)) = event else return event

  id = outcome.job.task
  @fewest_spare[id] = min(@fewest_spare[id], outcome.history.spare())
  if outcome.is_violation() and @first_violations[id] is none {
    @first_violations[id] = outcome
    if @earliest is none {
      @earliest = Violation { outcome, competing: @scheduler.competing_with(outcome.job) }
    }
  }

  event
}

// The least common multiple of the periods, or none if that's too long for the clock.
fn Scheduler.round(self) -> Span? {
  var round: Span = 1
  for slot in @slots {
    period = slot.task.period
    round = try Span.of(try (round / round.gcd(period)).checked_mul(period))
  }

  round
}

// The time that rounds are counted from.
fn Scheduler.base(self) -> Time {
  var base = @now
  for slot in @slots { base = max(base, slot.task.start) }
  base
}
