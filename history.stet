// A task's promise, and its recent hits and misses in one machine word.

// A run can't be longer than the word that records it.
pub type JobCount = Int where 1 <= it <= 64

// The most lenient promise, 1 of 64, can bear 63 misses in a row.
pub type Spare = Int where 0 <= it <= 63

// At least `hits` of any `window` consecutive jobs must finish on time.
pub data Promise { hits: JobCount, window: JobCount } where hits <= window

Promise is Shown {
  fn text(self) -> Text { "{@hits} of {@window}" }
}

// Makes a promise from numbers that haven't been checked, or returns none if they aren't one.
pub fn Promise.of(hits: Int, window: Int) -> Promise? {
  claim (result is not none) == (1 <= hits <= window <= 64)
  claim if result is some(promise) { promise.hits == hits and promise.window == window }

  if 1 <= hits <= window <= 64 { Promise { hits, window } } else { none }
}

// The outcomes of a task's last 64 jobs. Bit 0 is the newest, and a 1 is a hit. A task starts with
// a clean record, as if all the jobs before its first had been hits.
pub data History { promise: Promise, bits: u64 = 0xffff_ffff_ffff_ffff }

// Shows the promise's window, oldest job first, with + for a hit and - for a miss.
History is Shown {
  fn text(self) -> Text {
    var marks = ""
    for age in reverse 0..@promise.window {
      marks.push(if @was_hit(age) { '+' } else { '-' })
    }

    marks
  }
}

// Whether the job that came `age` jobs before the newest finished on time.
pub fn History.was_hit(self, age: Int) -> Bool {
  require 0 <= age < 64

  ((@bits >> age) & 1) == 1
}

pub fn History.record(edit self, is_hit: Bool) { @bits = (@bits <<% 1) | u64(Int(is_hit)) }

// How many of the jobs in the promise's window were hits.
pub fn History.recent_hits(self) -> Int { (@bits <<% (64 - @promise.window)).count_ones() }

pub fn History.is_broken(self) -> Bool { @recent_hits() < @promise.hits }

// How many jobs in a row the task can now miss without breaking its promise.
pub fn History.spare(self) -> Spare {
  if @is_broken() { return 0 }

  // The promise holds until the oldest hit that it needs leaves the window.
  @promise.window - 1 - nth_one(@bits, @promise.hits)
}

// The position of a word's nth lowest 1, counting n from 1. It's a binary search with no branches.
fn nth_one(word: u64, n: JobCount) -> Int {
  var position = 0
  for step in [32, 16, 8, 4, 2, 1] {
    ones_below = (word <<% (64 - position - step)).count_ones()
    position += step * Int(ones_below < n)
  }

  position
}
