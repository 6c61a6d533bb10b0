// Finds the page with the highest score, in a tournament tree.

// Node n has the higher of nodes 2n and 2n + 1, and the second half of the nodes are the pages.
pub type Ranking { nodes: List<Size> }

// Every score starts at 0.
pub fn Ranking.new(page_count: Size) -> Ranking {
  var leaves = 1
  while leaves < page_count { leaves *= 2 }
  Ranking { nodes: List.filled(2 * leaves, 0) }
}

pub fn Ranking.score(self, page: Size) -> Size { @nodes[@nodes.size / 2 + page] }

pub fn Ranking.set(edit self, page: Size, score: Size) {
  var node = @nodes.size / 2 + page, highest = score
  while @nodes[node] != highest {
    @nodes[node] = highest
    if node == 1 { break }
    highest = max(highest, @nodes[node ^ 1])
    node /= 2
  }
}

// The first page with the highest score, if that's at least `least`.
pub fn Ranking.best(self, least: Size) -> Size? {
  if @nodes[1] < least { return none }
  leaves = @nodes.size / 2
  var node = 1
  while node < leaves {
    node = 2 * node + Int(@nodes[2 * node] < @nodes[2 * node + 1])
  }

  node - leaves
}
