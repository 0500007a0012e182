// Where the clock is stopped makes no difference to which job runs.
import ../../jobs { Run }
import ../future { Future }
import ../moves {
  future_makes_moves, is_consistent, is_most_urgent, moves_in, places_after, ticks_in, ticks_pass,
}
import ../rules { State, is_right_step }

// Wherever two callers stop the clock, they give a tick to the same job.
pub proof fn stops_make_no_difference(start: State, one: Route, other: Route, tick: Int) {
  require is_consistent(start) and one.covers(start, tick) and other.covers(start, tick)
  claim one.run.job.task == other.run.job.task and one.run.job.release == other.run.job.release

  tick_is_move(start, one, tick)
  tick_is_move(start, other, tick)
  (first, second) = (one.moves_before(tick), other.moves_before(tick))
  if first != second {
    more_moves_take_longer(start, min(first, second) + 1, max(first, second))
  }
}

// One way of running on, whose last step is this run.
pub spec data Route { earlier: Future, run: Run, end: State }

pub spec fn Route.covers(self, start: State, tick: Int) -> Bool {
  @earlier.starts_at(start)
    and is_right_step(@earlier.end, :ran(@run), @end)
    and @run.start <= tick < @run.end
}

spec fn Route.moves_before(self, tick: Int) -> Int {
  moves_in(@earlier.changes) + tick - @earlier.end.now
}

// The tick is one of the moves, and that move chooses the run's job.
proof fn tick_is_move(start: State, route: Route, tick: Int) {
  require is_consistent(start) and route.covers(start, tick)

  spec moves = route.moves_before(tick)
  claim moves >= 0 and ticks_in(start, moves) == tick - start.now
  claim ticks_in(start, moves + 1) == tick + 1 - start.now
  claim is_most_urgent(places_after(start, moves), route.run.job.task)
  claim places_after(start, moves)[route.run.job.task].age == tick - route.run.job.release

  Route { earlier, run, .. } = route
  future_makes_moves(start, earlier)
  ticks_pass(start, moves_in(earlier.changes), run.start - earlier.end.now, none)
  began = route.moves_before(run.start)

  ticks_pass(start, began, tick - run.start, run.job.task)
  ticks_pass(start, began, tick + 1 - run.start, run.job.task)
}

proof fn more_moves_take_longer(start: State, few: Int, many: Int) {
  require 0 <= few <= many
  claim ticks_in(start, few) <= ticks_in(start, many)

  if few < many { more_moves_take_longer(start, few, many - 1) }
}
