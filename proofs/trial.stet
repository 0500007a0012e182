// Ties a trial and its marks to the moves of moves.stet, to show that a cycle is a real one.
part of scheduler

// Where a trial began, and how many of moves.stet's moves it has made.
spec data Progress { start: State, moves: Int }

spec fn Trial.has_run_on_from(self, earlier: Trial) -> Bool {
  @progress.start == earlier.progress.start
    and 0 <= @scheduler.now - earlier.scheduler.now <= @progress.moves - earlier.progress.moves
}

spec fn Mark.matches(self, state: State) -> Bool {
  state.slots.size == @standings.size
    and every id, slot in state.slots { standing_of(slot, state.now) == @standings[id] }
}

spec fn Mark.is_after(self, start: State, moves: Int) -> Bool {
  moves >= 0
    and @standings.size == start.slots.size
    and every id, place in places_after(start, moves) {
      Standing { window, age, remaining, is_favored } = @standings[id]
      place == Place { task: start.slots[id].task, window, age, remaining, is_favored }
    }
}

proof fn mark_shows_all(mark: Mark, marked: Int, trial: Trial) {
  spec start = trial.progress.start

  require mark.is_after(start, marked) and marked < trial.progress.moves
  require mark.matches(trial.scheduler.state())

  claim every id, fewest in trial.fewest_spare { always_spares(start, id, fewest) } by {
    repeat_shows_all(start, marked, trial.progress.moves, id)
  }

  claim every id, first in trial.first_violations {
    first is not none or never_breaks(start, id)
  } by {
    repeat_shows_all(start, marked, trial.progress.moves, id)
  }
}
