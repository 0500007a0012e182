expect Tournament.new(0).lowest() == absent
expect Tournament.new(5).lowest() == absent

test "the next lowest key wins when the lowest leaves" {
  var queue = Tournament.new(3)
  queue.set(0, 30)
  queue.set(1, 10)
  queue.set(2, 20)
  expect queue.lowest() == 10
  queue.set(1, absent)
  expect queue.lowest() == 20
}

test "it agrees with a plain list of any size" (changes: List<(u8, u8?)>) {
  for size in 1..=20 {
    var queue = Tournament.new(size), keys = List.filled(size, absent)
    for (pick, new_key) in changes {
      entrant = Int(pick) % size
      keys[entrant] = if new_key is some(key) { i128(key) } else { absent }
      queue.set(entrant, keys[entrant])
      expect queue.lowest() == keys.min()
    }
  }
}
