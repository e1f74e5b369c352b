// Finds the cheapest other route between a link's ends, over the links that have been added so far.
import graph
import ./network { Network, Node, Step }

// A link, by its index, and what it costs to walk it.
data Way { link: Size, cost: u32 }

// The two cheapest ways between a pair of neighbors. A route avoids one link, so it needs no more.
data Ways { best: Way, spare: Way? = none }

fn Ways.add(edit self, way: Way) {
  if way.cost < @best.cost {
    @spare = replace(edit @best, way)
  } else if way.cost < (@spare?.cost else Int.max_value()) {
    @spare = way
  }
}

fn Ways.without(self, link: Size) -> Way? {
  if @best.link == link { @spare } else { @best }
}

pub type Routes {
  ways: List<Map<Node, Ways>>,  // From each node to each of its neighbors.
  searches: [graph.Search; 2],  // One for each end of a route.
}

pub fn Routes.new(network: Network) -> Routes {
  node_count = network.names.size
  Routes {
    ways: List.filled(node_count, Map<Node, Ways>()),
    searches: [graph.Search.new(node_count), graph.Search.new(node_count)],
  }
}

pub fn Routes.add(edit self, network: Network, index: Size, cost: u32) {
  link = network.links[index]
  way = Way { link: index, cost }
  for (node, neighbor) in [(link.from, link.to), (link.to, link.from)] {
    if edit @ways[node].get(neighbor) is some(ways) {
      ways.add(way)
    } else {
      @ways[node][neighbor] = Ways { best: way }
    }
  }
}

// The route from a link's end back to its start, which doesn't use that link.
pub fn Routes.around(edit self, network: Network, index: Size) -> List<Step>? {
  link = network.links[index]

  // The lower node comes first, so that a tie doesn't depend on which way the link was walked.
  middle = try @meet([min(link.from, link.to), max(link.from, link.to)], avoided: index)
  (near, far) = if link.to <= link.from { (0, 1) } else { (1, 0) }
  @steps_to(network, near, middle)
    + @steps_to(network, far, middle).reversed().map(step => step.reversed())
}

// How far the search from one end has come. It goes on next from `node`, which it reached at
// `cost`.
data Front { node: Node, cost: Int, ways_tried: Int }

// Searches from both ends, and returns a node where they meet on a cheapest route.
fn Routes.meet(edit self, ends: [Node; 2], avoided: Size) -> Node? {
  var fronts = [@start(0, ends[0]), @start(1, ends[1])]
  if ends[0] == ends[1] { return ends[0] }

  var middle: Node? = none, least = Int.max_value()
  while fronts[0].cost + fronts[1].cost < least {
    // The side with less to do goes on, which avoids trying all of a hub's ways, such as the
    // datum's.
    work = [@work_after(fronts[0]), @work_after(fronts[1])]
    side = if work[0] <= work[1] { 0 } else { 1 }
    for neighbor, ways in @ways[fronts[side].node] {
      way = ways.without(avoided) else continue
      step = graph.Step { to: neighbor, cost: way.cost, edge: u32(way.link) }
      if not @searches[side].relax(step) { continue }
      rest = @searches[1 - side].paths.cost(neighbor) else continue
      total = fronts[side].cost + way.cost + rest
      if total < least {
        middle = neighbor
        least = total
      }
    }

    (node, cost) = @searches[side].next() else break
    fronts[side] = Front { node, cost, ways_tried: work[side] }
  }

  middle
}

fn Routes.work_after(self, front: Front) -> Int { front.ways_tried + @ways[front.node].size }

fn Routes.start(edit self, side: Size, end: Node) -> Front {
  // allow(slow-guard): the list that it checks has one item.
  @searches[side].start([graph.Step { to: end, cost: 0 }])
  (node, cost) = @searches[side].next() else panic("a search reaches its start")
  Front { node, cost, ways_tried: 0 }
}

fn Routes.steps_to(self, network: Network, side: Size, node: Node) -> List<Step> {
  path = @searches[side].paths.path(node) else panic("both searches reached it")
  List.filled_by(path.edges.size, i => network.step_from(path.nodes[i], path.edges[i]))
}
