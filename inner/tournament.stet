// Keeps a row of scores in a tournament tree, to find the highest from any position on.

// Node n has the higher of nodes 2n and 2n + 1, and the second half of the nodes are the scores.
pub type Tournament { nodes: List<Size> }

// Every score starts at 0.
pub fn Tournament.new(count: Size) -> Tournament {
  var leaves = 1
  while leaves < count { leaves *= 2 }
  Tournament { nodes: List.filled(2 * leaves, 0) }
}

pub fn Tournament.set(edit self, position: Size, score: Size) {
  var node = @nodes.size / 2 + position, highest = score
  while @nodes[node] != highest {
    @nodes[node] = highest
    if node == 1 { break }
    highest = max(highest, @nodes[node ^ 1])
    node /= 2
  }
}

// The highest score at this position or a later one.
pub fn Tournament.highest_from(self, position: Size) -> Size {
  var node = @nodes.size / 2 + position, highest = @nodes[node]
  while node > 1 {
    if node % 2 == 0 { highest = max(highest, @nodes[node + 1]) }
    node /= 2
  }

  highest
}
