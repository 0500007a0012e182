// A priority queue with one place for each of a fixed number of entrants. Any entrant's key can be
// changed in log n steps with no unpredictable branch, and the lowest key is read in one.

// The key of an entrant who isn't competing. It loses to every other key.
pub const absent: i128 = 1 << 126

// The keys are the second half of `nodes`, and each earlier node i holds the lower of nodes 2i and
// 2i + 1. Node 0 isn't used. The tree keeps only keys, so a key has to say whose it is.
pub type Tournament { nodes: List<i128> }

pub fn Tournament.new(entrants: Size) -> Tournament {
  Tournament { nodes: List.filled(2 * entrants, absent) }
}

pub fn Tournament.lowest(self) -> i128 {
  if @nodes.is_empty() { absent } else { @nodes[1] }
}

pub fn Tournament.set(edit self, entrant: Size, key: i128) {
  require entrant < @nodes.size / 2

  var at = @nodes.size / 2 + entrant, winner = key
  @nodes[at] = winner
  while at > 1 {
    winner = min(winner, @nodes[at ^ 1])
    at /= 2
    @nodes[at] = winner
  }
}
