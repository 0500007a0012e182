// Compares forecasts and headroom with what the tick-by-tick model shows when it really runs on.
import deadlines {
  Cycle, Forecast, Headroom, Outcome, Promise, Spare, Tally, Task, Verdict, max_time,
}
import random
import ./model { Model, Position }
import ./pair { Pair }
import ./random_tasks { nearly_full, short_round_task }

// The schedule first repeats at the end of round `last`, when it stands as it did after `first`.
data Repeat { first: Int, last: Int }

fn first_repeat(take model: Model) -> Repeat {
  round = model.round()
  _ = model.run_until(model.base())
  var seen: List<List<Position>> = [model.positions()]
  loop {
    _ = model.run_until(model.now + round)
    if seen.find(model.positions()) is some(first) { return Repeat { first, last: seen.size } }
    seen.push(model.positions())
  }
}

fn tallies_between(take model: Model, start: Int, end: Int) -> List<Tally> {
  _ = model.run_until(start)
  outcomes = model.outcomes_until(end)
  List.filled_by(model.task_count(), id => {
    own = outcomes.filter(settled => settled.outcome.job.task == id)
    Tally {
      hits: own.count(settled => settled.is_hit),
      misses: own.count(settled => not settled.is_hit),
      violations: own.count(settled => settled.is_violation),
    }
  })
}

fn fewest_spare(take model: Model, until: Int) -> List<Spare> {
  jobs = model.outcomes_until(until).map(settled => settled.outcome.job)
  var fewest = List<Spare>.filled_by(model.task_count(), id => model.spare(id))
  for job in jobs { fewest[job.task] = min(fewest[job.task], job.spare) }
  fewest
}

fn forecast_by_running(take model: Model, until: Int, cycle: Cycle?) -> Forecast {
  is_light = model.is_light()
  violations = model.run_until(until)
  first_violations = List<Outcome?>.filled_by(model.task_count(), id => {
    violations.first_where(violation => violation.outcome.job.task == id)?.outcome
  })

  var verdict = Verdict.unknown
  if cycle is not none or is_light { verdict = :safe }
  if violations.first() is some(earliest) { verdict = :broken(earliest) }
  Forecast { verdict, first_violations, cycle }
}

fn expect_true_forecasts(pair: Pair, edit rng: random.Rng) {
  Pair { plow, model } = pair
  (base, round) = (model.base(), model.round())
  Repeat { first, last } = first_repeat(model)
  enough = base + 4 * last * round

  // The model goes on past any time that the forecast needs, and counts a cycle there.
  ticks = (last - first) * round
  horizon = enough + ticks
  tallies = tallies_between(model, enough, horizon)
  cycle = Cycle { ticks, tallies, fewest_spare: fewest_spare(model, horizon) }
  complete = forecast_by_running(model, horizon, cycle)
  for limit in [enough, max_time] { expect plow.forecast(limit) == complete }

  for limit in [0, rng.below(base + round), rng.below(enough), base + last * round - 1] {
    forecast = plow.forecast(limit)
    if forecast.cycle is none {
      expect forecast == forecast_by_running(model, limit, none)
    } else {
      expect forecast == complete and limit >= base + last * round
    }
  }
}

// Leaves the pair new, partway through a job, just after a change of cost or between two outcomes.
fn random_start(tasks: [Task], edit rng: random.Rng) -> Pair {
  var pair = Pair.new(tasks)
  for _ in 0..rng.below(3) * rng.below(12) {
    pair.make_call(match rng.below(5) {
      0 => :set_cost(rng.below(tasks.size), 1 + rng.below(4))
      else => :run(:step, rng.below(4))
    })
  }

  pair
}

test "a forecast from anywhere is what running on shows" (seed: u32) {
  var rng = random.new(seed)
  tasks = List.filled_by(1 + rng.below(4), _ => short_round_task(edit rng, 5))
  pair = random_start(tasks, edit rng)
  expect_true_forecasts(pair, edit rng)
}

test "a forecast with long windows is what running on shows" (seed: u32) {
  var rng = random.new(seed)
  pair = random_start([short_round_task(edit rng, 64), short_round_task(edit rng, 3)], edit rng)
  expect_true_forecasts(pair, edit rng)
}

test "a forecast of jobs that last for many rounds is what running on shows" {
  var rng = random.new(1)
  for cost in 1..=9 {
    for deadline in 1..=20 {
      tasks = [Task { promise: Promise { hits: 1, window: 3 }, period: 1, cost, deadline }]
      var pair = Pair.new(tasks)
      for now in 0..=cost {
        pair.run_until(now)
        expect_true_forecasts(pair, edit rng)
      }
    }
  }
}

// Each row is a task's hits, window, period, cost, deadline and start. In each set, two rounds end
// alike apart from which job wins a tie. Random tasks hardly ever do that.
const false_repeats: List<List<(Int, Int, Int, Int, Int, Int)>> = [
  [(2, 4, 3, 2, 4, 0), (1, 1, 3, 2, 7, 6)],
  [(1, 1, 3, 1, 2, 5), (1, 2, 4, 4, 7, 0), (1, 4, 3, 2, 4, 4)],
  [(1, 2, 5, 2, 9, 0), (1, 2, 5, 5, 5, 1), (1, 1, 5, 2, 10, 1)],
  [(2, 4, 4, 2, 2, 0), (1, 1, 4, 2, 6, 0), (1, 2, 4, 3, 5, 0)],
]

test "the schedule hasn't repeated if a different job now wins a tie" {
  var rng = random.new(1)
  for rows in false_repeats {
    tasks = rows.map(((hits, window, period, cost, deadline, start)) => {
      Task { promise: Promise { hits, window }, period, cost, deadline, start }
    })

    var pair = Pair.new(tasks)
    for now in 0..30 {
      pair.run_until(now)
      expect_true_forecasts(pair, edit rng)
    }
  }
}

fn headroom_by_running(model: Model, id: Size, ceiling: Int) -> Headroom {
  var headroom = Headroom { cost: none, stopped_by: :ceiling }
  for cost in model.cost(id)..=ceiling {
    var changed = copy model
    changed.set_cost(id, cost)
    horizon = changed.base() + 2 * first_repeat(changed).last * changed.round()
    if changed.next_violation(horizon) is some(violation) {
      return Headroom { ..headroom, stopped_by: :broken(cost, violation) }
    }

    headroom.cost = cost
  }

  headroom
}

test "headroom from anywhere is what running on with each cost shows" (seed: u32) {
  var rng = random.new(seed)
  tasks = List.filled_by(1 + rng.below(3), _ => short_round_task(edit rng, 5))
  pair = random_start(tasks, edit rng)
  Pair { plow, model } = pair
  for id in 0..tasks.size {
    ceiling = 1 + rng.below(12)
    expect plow.headroom(id, ceiling, max_time) == headroom_by_running(model, id, ceiling)
  }
}

test "with a short limit, headroom agrees with each cost's own forecast" (seed: u32) {
  var rng = random.new(seed)
  pair = random_start([short_round_task(edit rng, 5), short_round_task(edit rng, 5)], edit rng)
  Pair { plow, model } = pair
  limit = model.base() + rng.below(5 * model.round())
  verdicts = List.filled_by(20, extra => {
    var changed = copy plow
    changed.set_cost(0, model.cost(0) + extra)
    changed.forecast(limit).verdict
  })

  safe = verdicts.find_where(verdict => verdict != :safe) else panic("no deadline is this long")
  next = model.cost(0) + safe
  expect plow.headroom(0, max_time, limit) == Headroom {
    cost: if safe > 0 { next - 1 } else { none },
    stopped_by: if verdicts[safe] is :broken(first) {
      :broken(next, first)
    } else {
      :unknown(next)
    },
  }
}

test "with a limit of 0, just the light are safe, whatever was called at time 0" (seed: u32) {
  var rng = random.new(seed)
  tasks = nearly_full(edit rng, each(12, 1000, 4_000_000_000, max_time))
  var pair = Pair.new(tasks)
  for _ in 0..6 {
    expect pair.plow.forecast(0) == forecast_by_running(pair.model, 0, none)
    if rng.below(3) == 0 {
      pair.run_until(0)
    } else {
      id = rng.below(tasks.size)
      cost = 1 + rng.below(min(2 * tasks[id].cost, max_time))
      pair.set_cost(id, cost)
    }
  }
}

fn is_light_with(take model: Model, id: Size, cost: Int) -> Bool {
  model.set_cost(id, cost)
  model.is_light()
}

test "with a limit of 0, a headroom ends at the last light cost, however far off" (seed: u32) {
  var rng = random.new(seed)
  tasks = nearly_full(edit rng, each(12, 1000, 4_000_000_000, max_time - 1))
  id = rng.below(tasks.size)
  var pair = Pair.new(tasks)
  pair.set_cost(id, 1)

  last = pair.plow.headroom(id, max_time, 0).cost
  expect (last is not none) == pair.model.is_light()
  if last is some(cost) {
    expect is_light_with(pair.model, id, cost) and not is_light_with(pair.model, id, cost + 1)
    ceiling = 1 + rng.below(cost)
    expect pair.plow.headroom(id, ceiling, 0) == Headroom { cost: ceiling, stopped_by: :ceiling }
  }
}
