// Records marks such as "+-+", oldest first.
fn after(hits: Int, window: Int, marks: Str) -> History {
  var history = History { promise: Promise { hits, window } }
  for mark in marks.bytes { history.record(mark == '+') }
  history
}

fn spare_after(hits: Int, window: Int, marks: Str) -> Int { after(hits, window, marks).spare() }

test spare_after {
  3, 5, ""      => 2
  3, 5, "-"     => 1
  3, 5, "--"    => 0
  3, 5, "---"   => 0
  3, 5, "--+++" => 2
  3, 5, "+-+-+" => 0
  3, 5, "-+-++" => 1
  1, 1, "+"     => 0
  1, 64, ""     => 63
  1, 64, "+--"  => 61
  64, 64, ""    => 0
}

test "a promise is broken while its window has too few hits" {
  expect not after(3, 5, "--").is_broken()
  expect after(3, 5, "---").is_broken()
  expect after(3, 5, "---++").is_broken()
  expect not after(3, 5, "---+++").is_broken()
}

test "the widest window remembers a miss for exactly 64 jobs" {
  expect after(64, 64, "-" + "+".repeat(63)).is_broken()
  expect not after(64, 64, "-" + "+".repeat(64)).is_broken()
}

test "only numbers that make a promise are accepted" {
  expect Promise.of(3, 5) == Promise { hits: 3, window: 5 }
  expect Promise.of(0, 5) is none and Promise.of(6, 5) is none and Promise.of(1, 65) is none
}

expect "{after(3, 5, "++--+-")}" == "+--+-"
expect "{Promise { hits: 3, window: 5 }}" == "3 of 5"

test "a window of any width is printed as it was recorded" (outcomes: [Bool; 64]) {
  marks = outcomes.map(is_hit => if is_hit { "+" } else { "-" }).join("")
  for window in 1..=64 { expect "{after(1, window, marks)}" == marks[64 - window..] }
}

fn is_kept(promise: Promise, outcomes: [Bool]) -> Bool {
  outcomes.last_items(promise.window).count(is_hit => is_hit) >= promise.hits
}

// Checks a history against a plain list of its outcomes, to which misses are added one at a time.
fn expect_plain_answers(history: History) {
  var outcomes = List.filled_by(64, i => ((history.bits >> (63 - i)) & 1) == 1), borne = 0
  expect history.is_broken() == not is_kept(history.promise, outcomes)

  outcomes.push(false)
  while is_kept(history.promise, outcomes) {
    borne += 1
    outcomes.push(false)
  }

  expect history.spare() == borne
}

test "every history of up to eight jobs agrees with a plain list" {
  for window in 1..=8 {
    for hits in 1..=window {
      for bits in 0..256 {
        expect_plain_answers(History { promise: Promise { hits, window }, bits: u64(bits) })
      }
    }
  }
}

test "any word agrees with a plain list" (bits: u64, window: JobCount) {
  for hits in 1..=window {
    promise = Promise { hits, window }
    expect_plain_answers(History { promise, bits })
    expect_plain_answers(History { promise, bits: ~bits })

    // Generated numbers tend to be small, so this spreads their bits over the word.
    expect_plain_answers(History { promise, bits: bits *% 0x9e37_79b9_7f4a_7c15 })
  }
}
