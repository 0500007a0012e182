// What it means for something to hold however long a scheduler runs on.
import ../jobs { Span }
import ./rules { State, is_right_cost_change }
import ./traces { Change, leads_to }

// One way of running on, for any length of time and by any calls, with no change of cost.
pub spec data Future { changes: List<Change>, end: State }

pub spec fn Future.starts_at(self, start: State) -> Bool {
  leads_to(start, @changes, @end) and every change in @changes { change.cause is :stepped(_) }
}

pub spec fn never_breaks(start: State, id: Int) -> Bool {
  every future: Future {
    if future.starts_at(start) {
      0 <= id < start.slots.size
        and id < future.end.slots.size
        and future.end.slots[id].tally.violations == start.slots[id].tally.violations
    }
  }
}

pub spec fn always_spares(start: State, id: Int, misses: Int) -> Bool {
  every future: Future {
    if future.starts_at(start) {
      0 <= id < future.end.slots.size and future.end.slots[id].history.spare() >= misses
    }
  }
}

pub spec fn is_safe(start: State) -> Bool {
  every id in 0..start.slots.size { never_breaks(start, id) }
}

// It would be safe if that cost were set right now.
pub spec fn is_safe_with(start: State, task: Size, cost: Span) -> Bool {
  every changed: State {
    if is_right_cost_change(start, task, cost, changed) { is_safe(changed) }
  }
}
