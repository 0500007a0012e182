// What it means to have misses to spare.
import ../../history { History, hits_among }

// A task can miss as many jobs in a row as it's said to have to spare, and no more.
pub fn is_broken_by_misses(start: History, misses: Size) -> Bool {
  require 1 <= misses <= 64
  claim result == (misses > start.spare())

  var later = start
  for missed in 0..misses {
    invariant every jobs in 0..=64 {
      hits_among(later.bits, jobs) == hits_among(start.bits, jobs - missed)
    }

    later.record(false)
  }

  later.is_broken()
}
