// Tells whether the schedule has repeated, by comparing the tasks with how they stood before.
part of scheduler

// How the tasks stood at the base or at a round's end.
type Mark { time: Time, standings: List<Standing>, tallies: List<Tally> }
  claim @standings.size == @tallies.size
  claim every tally in @tallies {
    tally.hits >= 0 and tally.misses >= 0 and tally.violations >= 0
  }

fn Mark.new(scheduler: Scheduler) -> Mark {
  Mark {
    time: scheduler.now,
    standings: scheduler.slots.map(slot => slot.standing(scheduler.now)),
    tallies: scheduler.slots.map(slot => slot.tally),
  }
}

fn Mark.is_repeated_by(self, later: Scheduler) -> Bool {
  require later.slots.size == @standings.size
  claim if result { @matches(later.state()) }

  for id, slot in later.slots {
    if slot.standing(later.now) != @standings[id] { return false }
  }

  true
}

fn Mark.tallies_until(self, later: Scheduler) -> List<Tally> {
  require later.slots.size == @tallies.size

  var tallies = List<Tally>()
  for id, slot in later.slots {
    tallies.push(Tally {
      hits: slot.tally.hits - @tallies[id].hits,
      misses: slot.tally.misses - @tallies[id].misses,
      violations: slot.tally.violations - @tallies[id].violations,
    })
  }

  tallies
}
