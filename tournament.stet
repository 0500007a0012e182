// A priority queue with one place for each of a fixed number of entrants. Any entrant's key can be
// changed in log n steps with no unpredictable branch, and the lowest key is read in one.

// The key of an entrant who isn't competing. It loses to every other key.
pub const absent: i128 = 1 << 126

// The keys are the second half of `nodes`, and each earlier node holds the lower of its two
// children. Node 0 isn't used. The tree keeps only keys, so a key has to say whose it is.
pub type Tournament { nodes: List<i128> } where nodes.size % 2 == 0
  claim every at in 1..@nodes.size / 2 { holds_winner(@nodes, at) }

pub fn Tournament.new(entrants: Size) -> Tournament {
  claim result.entrants() == entrants
  claim every entrant in 0..entrants { result.key(entrant) == absent }

  Tournament { nodes: List.filled(2 * entrants, absent) }
}

pub fn Tournament.entrants(self) -> Size { @nodes.size / 2 }

pub fn Tournament.lowest(self) -> i128 {
  claim every entrant in 0..@entrants() { result <= @key(entrant) }
  claim if @entrants() == 0 {
    result == absent
  } else {
    any entrant in 0..@entrants() { result == @key(entrant) }
  }

  if @nodes.is_empty() { return absent }

  // No node is lower than its parent, and the root's key came up from some entrant.
  prove every at in 1..@nodes.size { @nodes[1] <= @nodes[at] }
  prove @nodes[1] == @key(@winner_below(1))
  @nodes[1]
}

// The entrants whose keys are at most `limit`, in no particular order. It takes up to log n steps
// for each, and doesn't visit the others.
pub fn Tournament.entrants_up_to(self, limit: i128) -> List<Size> {
  claim every entrant in result { entrant < @entrants() and @key(entrant) <= limit }
  claim every entrant in 0..@entrants() { result.count_of(entrant) == Int(@key(entrant) <= limit) }

  spec all = @wanted_below(1, limit)
  var found = List<Size>(), pending = List<Int>()
  if not @nodes.is_empty() and @nodes[1] <= limit { pending.push(1) }
  while pending.pop() is some(top) {
    decreases all.size - found.size
    invariant every node in pending { 1 <= node < @nodes.size and @nodes[node] <= limit }
    invariant found + @wanted_below_each(pending, limit) == all

    // This goes down to the leftmost entrant that's wanted, and leaves any on the right for later.
    var at = top
    while at < @entrants() {
      invariant 1 <= at < @nodes.size and @nodes[at] <= limit
      invariant every node in pending { 1 <= node < @nodes.size and @nodes[node] <= limit }
      invariant found + @wanted_below(at, limit) + @wanted_below_each(pending, limit) == all

      at *= 2
      if @nodes[at] > limit { at += 1 } else if @nodes[at + 1] <= limit { pending.push(at + 1) }
    }

    found.push(at - @entrants())
  }

  found
}

pub fn Tournament.set(edit self, entrant: Size, key: i128) {
  require entrant < @entrants()
  claim @entrants() == (old self).entrants()
  claim every other in 0..@entrants() {
    @key(other) == if other == entrant { key } else { (old self).key(other) }
  }

  var at = @entrants() + entrant, winner = key
  spec leaf = at
  @nodes[at] = winner
  while at > 1 {
    invariant 1 <= at <= leaf and @nodes[at] == winner and @nodes.size == old @nodes.size
    invariant every node in 1..@nodes.size / 2 { node == at / 2 or holds_winner(@nodes, node) }

    winner = min(winner, @nodes[at ^ 1])
    at /= 2
    @nodes[at] = winner
  }
}

pub spec fn Tournament.key(self, entrant: Int) -> i128 { @nodes[@nodes.size / 2 + entrant] }

spec fn holds_winner(nodes: [i128], at: Int) -> Bool {
  nodes[at] == min(nodes[2 * at], nodes[2 * at + 1])
}

// The entrant whose key a node holds.
spec fn Tournament.winner_below(self, at: Int) -> Int {
  require 1 <= at < @nodes.size
  decreases @nodes.size - at
  claim 0 <= result < @entrants() and @key(result) == @nodes[at]

  if at >= @entrants() { return at - @entrants() }
  @winner_below(if @nodes[2 * at] == @nodes[at] { 2 * at } else { 2 * at + 1 })
}

// The entrants under a node whose keys are at most `limit`, from left to right.
spec fn Tournament.wanted_below(self, at: Int, limit: i128) -> [Int] {
  decreases @nodes.size - at
  claim every entrant in result { 0 <= entrant < @entrants() and @key(entrant) <= limit }
  claim if 1 <= at < @nodes.size and @nodes[at] > limit { result.is_empty() }
  claim if 1 <= at < @nodes.size {
    every entrant in 0..@entrants() {
      result.count_of(entrant)
        == Int(@key(entrant) <= limit and is_under(@entrants() + entrant, at))
    }
  }

  if at < 1 or at >= @nodes.size { return [] }
  if at < @entrants() {
    return @wanted_below(2 * at, limit) + @wanted_below(2 * at + 1, limit)
  }

  if @nodes[at] <= limit { [at - @entrants()] } else { [] }
}

spec fn Tournament.wanted_below_each(self, stack: [Int], limit: i128) -> [Int] {
  top = stack.last() else return []
  @wanted_below(top, limit) + @wanted_below_each(stack[..stack.size - 1], limit)
}

// Whether a node is `top` or one of its descendants.
spec fn is_under(node: Int, top: Int) -> Bool {
  claim if node >= 1 and top == 1 { result }
  claim if top >= 1 and node < 2 * top { result == (node == top) }

  if node <= max(top, 0) { node == top } else { is_under(node / 2, top) }
}

// A descendant is under just one of the two children, so no entrant is found twice.
proof fn under_one_child(node: Int, top: Int) {
  about is_under(node, top)

  require 1 <= top < node

  claim Int(is_under(node, top)) == Int(is_under(node, 2 * top)) + Int(is_under(node, 2 * top + 1))

  if node / 2 > top { under_one_child(node / 2, top) }
}
