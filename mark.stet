// Tells whether the schedule has repeated, by comparing the tasks with how they stood before.
part of scheduler

// All that a task's future depends on, apart from its own settings and the other tasks.
//
// README.md's repeat asks which task is next to run. This keeps which job is favored, which is
// known without admitting any job. Take two round ends at which all else is alike:
// - If the same job is favored, the same task is next to run. So every repeat here is a real one.
// - If the same task is next to run, its job gets the next tick both times, and is then the favored
//   one. So a real repeat shows here a round later at most, with a cycle of the same length.
data Standing {
  window: History,
  age: Int,  // The ticks since its oldest open job's release, which is negative before then.
  remaining: Time,
  is_favored: Bool,  // That job had the last tick.
}

fn standing_of(slot: Slot, now: Time) -> Standing {
  Standing {
    window: slot.history.trimmed(),
    age: now - slot.job.release,
    remaining: slot.job.remaining,
    is_favored: slot.stage == :running,
  }
}

// How the tasks stood at the base or at a round's end.
type Mark { time: Time, standings: List<Standing>, tallies: List<Tally> }
  claim @standings.size == @tallies.size
  claim every tally in @tallies {
    tally.hits >= 0 and tally.misses >= 0 and tally.violations >= 0
  }

fn Mark.new(scheduler: Scheduler) -> Mark {
  Mark {
    time: scheduler.now,
    standings: scheduler.slots.map(slot => standing_of(slot, scheduler.now)),
    tallies: scheduler.slots.map(slot => slot.tally),
  }
}

fn Mark.is_repeated_by(self, later: Scheduler) -> Bool {
  require later.slots.size == @standings.size
  claim if result { @matches(later.state()) }

  for id, slot in later.slots {
    if standing_of(slot, later.now) != @standings[id] { return false }
  }

  true
}

fn Mark.tallies_until(self, later: Scheduler) -> List<Tally> {
  require later.slots.size == @tallies.size

  var tallies = List<Tally>()
  for id, slot in later.slots {
    tallies.push(Tally {
      hits: slot.tally.hits - @tallies[id].hits,
      misses: slot.tally.misses - @tallies[id].misses,
      violations: slot.tally.violations - @tallies[id].violations,
    })
  }

  tallies
}
