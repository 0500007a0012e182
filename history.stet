// A task's promise, and its recent hits and misses in one machine word.

// A run can't be longer than the word that records it.
pub type JobCount = Int where 1 <= it <= 64

// The most lenient promise, 1 of 64, can bear 63 misses in a row.
pub type Spare = Int where 0 <= it <= 63

// At least `hits` of any `window` consecutive jobs must finish on time.
pub data Promise { hits: JobCount, window: JobCount } where hits <= window

Promise is Shown {
  fn text(self) -> Text { "{@hits} of {@window}" }
}

// Makes a promise from numbers that haven't been checked, or returns none if they aren't one.
pub fn Promise.of(hits: Int, window: Int) -> Promise? {
  claim (result is not none) == (1 <= hits <= window <= 64)
  claim if result is some(promise) { promise.hits == hits and promise.window == window }

  if 1 <= hits <= window <= 64 { Promise { hits, window } } else { none }
}

// The outcomes of a task's last 64 jobs. Bit 0 is the newest, and a 1 is a hit. A task starts with
// a clean record, as if all the jobs before its first had been hits.
pub data History { promise: Promise, bits: u64 = 0xffff_ffff_ffff_ffff }

// Shows the promise's window, oldest job first, with + for a hit and - for a miss.
History is Shown {
  fn text(self) -> Text {
    var marks = ""
    for age in reverse 0..@promise.window {
      marks.push(if @was_hit(age) { '+' } else { '-' })
    }

    marks
  }
}

// Whether the job that came `age` jobs before the newest finished on time.
pub fn History.was_hit(self, age: Int) -> Bool {
  require 0 <= age < 64
  claim result == has_bit(@bits, age)

  ((@bits >> age) & 1) == 1
}

pub fn History.record(edit self, is_hit: Bool) {
  claim @follows(old self, is_hit)
  claim every jobs in 1..=64 {
    hits_among(@bits, jobs) == hits_among(old @bits, jobs - 1) + Int(is_hit)
  }

  @bits = (@bits <<% 1) | u64(Int(is_hit))
}

// How many of the jobs in the promise's window were hits.
pub fn History.recent_hits(self) -> Int {
  claim result == hits_among(@bits, @promise.window)

  count_newest(@bits, @promise.window)
}

pub fn History.is_broken(self) -> Bool {
  claim result == has_too_few_hits(self)

  @recent_hits() < @promise.hits
}

// How many jobs in a row the task can now miss without breaking its promise.
pub fn History.spare(self) -> Spare {
  // After some misses, only the newest `window - misses` of today's jobs are still in the window.
  claim every misses in 1..=64 {
    (misses <= result) == (hits_among(@bits, @promise.window - misses) >= @promise.hits)
  }

  if @is_broken() { return 0 }

  // The promise holds until the oldest hit that it needs leaves the window.
  @promise.window - 1 - nth_hit(@bits, @promise.hits)
}

// The same window, with every older outcome cleared. Those have no effect on the schedule.
internal fn History.trimmed(self) -> History {
  claim result.spare() == @spare() and has_too_few_hits(result) == has_too_few_hits(self)

  bits = @bits & (u64.max_value() >> (64 - @promise.window))
  prove every jobs in 0..=@promise.window { hits_among(bits, jobs) == hits_among(@bits, jobs) }
  History { ..self, bits }
}

// The age of the nth newest hit, counting n from 1. It's a binary search with no branches.
fn nth_hit(bits: u64, n: JobCount) -> Int {
  claim 0 <= result < 64 and hits_among(bits, result) < n
  claim result == 63 or hits_among(bits, result + 1) >= n

  var age = 0
  for step in [32, 16, 8, 4, 2, 1] { age += step * Int(count_newest(bits, age + step) < n) }
  age
}

fn count_newest(bits: u64, jobs: JobCount) -> Int {
  claim result == hits_among(bits, jobs)

  proof count_ones_counts_hits(bits, jobs)
  (bits <<% (64 - jobs)).count_ones()
}

// Whether this is an earlier history with one more outcome.
pub spec fn History.follows(self, earlier: History, is_hit: Bool) -> Bool {
  @promise == earlier.promise
    and has_bit(@bits, 0) == is_hit
    and every age in 1..64 { has_bit(@bits, age) == has_bit(earlier.bits, age - 1) }
}

pub spec fn History.extended(self, is_hit: Bool) -> History {
  History { ..self, bits: (@bits <<% 1) | u64(Int(is_hit)) }
}

// The next window depends only on this one and the new outcome.
pub proof fn window_follows_window(earlier: History, is_hit: Bool, later: History) {
  require later.follows(earlier, is_hit)
  claim later.trimmed() == earlier.trimmed().extended(is_hit).trimmed()

  prove later.bits == earlier.extended(is_hit).bits by bits
}

pub spec fn has_too_few_hits(history: History) -> Bool {
  hits_among(history.bits, history.promise.window) < history.promise.hits
}

// The hits among a word's newest jobs, counted one at a time.
pub spec fn hits_among(bits: u64, jobs: Int) -> Int {
  if jobs <= 0 { 0 } else { hits_among(bits, jobs - 1) + Int(has_bit(bits, jobs - 1)) }
}

// Each job that's added to the count shifts one more bit into the word.
proof fn count_ones_counts_hits(bits: u64, jobs: Int) {
  require 1 <= jobs <= 64
  claim (bits <<% (64 - jobs)).count_ones() == hits_among(bits, jobs)

  if jobs > 1 {
    count_ones_counts_hits(bits, jobs - 1)
    prove (bits <<% (64 - jobs)).count_ones()
      == (bits <<% (65 - jobs)).count_ones() + Int(has_bit(bits, jobs - 1)) by bits
  }
}
