// Finds the groups of joined stretches that have no route to a known height.
import graph
import ./heights { Height }
import ./network { Network, Node }

// Groups the links that have no heights by the markers that they share, and returns each group's
// first link, in order.
pub fn without_heights(network: Network, carried: Map<Node, Height>) -> List<Size> {
  claim result.is_empty() == every link in network.links { carried.has(link.from) }

  var joined = graph.UnionFind.new()
  for link in network.links { _ = joined.union(link.from, link.to) }

  var first_links = Map<Node, Size>()
  for index, link in network.links {
    if not carried.has(link.from) { _ = first_links.get_or_insert(joined.find(link.from), index) }
  }

  first_links.values()
}
