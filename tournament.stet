// A priority queue with one place for each of a fixed number of entrants. Any entrant's key can be
// changed in log n steps with no unpredictable branch, and the lowest key is read in one.

// The key of an entrant who isn't competing. It loses to every other key.
pub const absent: i128 = 1 << 126

// The keys are the second half of `nodes`, and each earlier node holds the lower of its two
// children. Node 0 isn't used. The tree keeps only keys, so a key has to say whose it is.
pub type Tournament { nodes: List<i128> } where nodes.size % 2 == 0
  claim every at in 1..@nodes.size / 2 { holds_winner(@nodes, at) }

pub fn Tournament.new(entrants: Size) -> Tournament {
  claim result.entrants() == entrants
  claim every entrant in 0..entrants { result.key(entrant) == absent }

  Tournament { nodes: List.filled(2 * entrants, absent) }
}

pub fn Tournament.entrants(self) -> Size { @nodes.size / 2 }

pub fn Tournament.lowest(self) -> i128 {
  claim every entrant in 0..@entrants() { result <= @key(entrant) }
  claim if @entrants() == 0 {
    result == absent
  } else {
    any entrant in 0..@entrants() { result == @key(entrant) }
  }

  if @nodes.is_empty() { return absent }

  // No node is lower than its parent, and the root's key came up from some entrant.
  prove every at in 1..@nodes.size { @nodes[1] <= @nodes[at] }
  prove @nodes[1] == @key(@winner_below(1))
  @nodes[1]
}

pub fn Tournament.set(edit self, entrant: Size, key: i128) {
  require entrant < @entrants()
  claim @entrants() == (old self).entrants()
  claim every other in 0..@entrants() {
    @key(other) == if other == entrant { key } else { (old self).key(other) }
  }

  var at = @entrants() + entrant, winner = key
  spec leaf = at
  @nodes[at] = winner
  while at > 1 {
    invariant 1 <= at <= leaf and @nodes[at] == winner and @nodes.size == old @nodes.size
    invariant every node in 1..@nodes.size / 2 { node == at / 2 or holds_winner(@nodes, node) }

    winner = min(winner, @nodes[at ^ 1])
    at /= 2
    @nodes[at] = winner
  }
}

pub spec fn Tournament.key(self, entrant: Int) -> i128 { @nodes[@nodes.size / 2 + entrant] }

spec fn holds_winner(nodes: [i128], at: Int) -> Bool {
  nodes[at] == min(nodes[2 * at], nodes[2 * at + 1])
}

// The entrant whose key a node holds.
spec fn Tournament.winner_below(self, at: Int) -> Int {
  require 1 <= at < @nodes.size
  decreases @nodes.size - at
  claim 0 <= result < @entrants() and @key(result) == @nodes[at]

  if at >= @entrants() { return at - @entrants() }
  @winner_below(if @nodes[2 * at] == @nodes[at] { 2 * at } else { 2 * at + 1 })
}
