expect Tournament.new(0).lowest() == absent
expect Tournament.new(5).lowest() == absent
expect Tournament.new(0).entrants_up_to(absent).is_empty()

test "the next lowest key wins when the lowest leaves" {
  var queue = Tournament.new(3)
  queue.set(0, 30)
  queue.set(1, 10)
  queue.set(2, 20)
  expect queue.lowest() == 10
  queue.set(1, absent)
  expect queue.lowest() == 20
}

test "it agrees with a plain list of any size" (changes: List<(u8, u8?)>) {
  for size in 1..=20 {
    var queue = Tournament.new(size), keys = List.filled(size, absent)
    for (pick, new_key) in changes {
      entrant = Int(pick) % size
      keys[entrant] = if new_key is some(key) { i128(key) } else { absent }
      queue.set(entrant, keys[entrant])
      expect queue.lowest() == keys.min()
      for limit in [-1, 100, keys[entrant] - 1, keys[entrant]] {
        wanted = List.filled_by(size, id => id).filter(id => keys[id] <= limit)
        expect queue.entrants_up_to(limit).sorted() == wanted
      }
    }
  }
}
