// Why a schedule that has repeated holds no more surprises. Once the tasks stand as they did
// before, the moves in between come round for ever.
import ./future { Future, always_spares, never_breaks }
import ./moves {
  fewest_spare_in, future_makes_moves, is_consistent, moves_in, places_after, violations_in,
}
import ./rules { State }

// The tasks stand after `last` moves as they did after `first`.
pub spec fn repeats(start: State, first: Int, last: Int) -> Bool {
  0 <= first < last and places_after(start, first) == places_after(start, last)
}

proof fn more_moves_see_more(start: State, few: Int, many: Int, id: Int) {
  require 0 <= few <= many and 0 <= id < start.slots.size
  claim violations_in(start, few, id) <= violations_in(start, many, id)
  claim fewest_spare_in(start, few, id) >= fewest_spare_in(start, many, id)

  if few < many { more_moves_see_more(start, few, many - 1, id) }
}

proof fn moves_come_round(start: State, first: Int, last: Int, moves: Int) {
  require repeats(start, first, last) and moves >= last
  claim places_after(start, moves) == places_after(start, moves - (last - first))

  if moves > last { moves_come_round(start, first, last, moves - 1) }
}

proof fn later_moves_see_no_more(start: State, first: Int, last: Int, moves: Int, id: Int) {
  require repeats(start, first, last) and moves >= 0 and 0 <= id < start.slots.size
  claim if violations_in(start, last, id) == 0 { violations_in(start, moves, id) == 0 }
  claim fewest_spare_in(start, moves, id) >= fewest_spare_in(start, last, id)

  if moves <= last {
    more_moves_see_more(start, moves, last, id)
  } else {
    moves_come_round(start, first, last, moves - 1)
    later_moves_see_no_more(start, first, last, moves - 1, id)
    later_moves_see_no_more(start, first, last, moves - (last - first), id)
  }
}

// What a task hasn't done by the time that the schedule repeats, it never does.
pub proof fn repeat_shows_all(start: State, first: Int, last: Int, id: Int) {
  require is_consistent(start) and repeats(start, first, last) and 0 <= id < start.slots.size
  claim if violations_in(start, last, id) == 0 { never_breaks(start, id) }
  claim always_spares(start, id, fewest_spare_in(start, last, id))

  prove every future: Future {
    if future.starts_at(start) {
      id < future.end.slots.size
        and future.end.slots[id].history.spare() >= fewest_spare_in(start, last, id)
        and if violations_in(start, last, id) == 0 {
          future.end.slots[id].tally.violations == start.slots[id].tally.violations
        }
    }
  } by {
    future_makes_moves(start, future)
    later_moves_see_no_more(start, first, last, moves_in(future.changes), id)
  }
}
