// Carries heights out from the known ones. Each is the exact sum along one route, with no
// adjustment.
import graph
import ./network { Network, Node, datum }

// From best to worst.
pub type Trust = checked | unchecked | doubtful

// It was carried from `base` over `link`, and has the least trust of any link on its route.
pub data Height { units: Int, base: Node, link: Size, trust: Trust }

// Given each link's trust, returns a height for each marker that has a route to a known one.
pub fn carry(network: Network, trusts: [Trust]) -> Map<Node, Height> {
  require trusts.size == network.links.size

  routes = best_routes(network, trusts)
  var heights = Map<Node, Height>()
  for node in nearest_first(routes) {
    (base, link) = routes.last_step(node) else panic("a route leads to it")
    var height = Height {
      units: network.rise(network.step_from(base, link)),
      base,
      link,
      trust: trusts[link],
    }

    if base != datum {
      below = heights.get(base) else panic("a nearer marker has its height")
      height.units += below.units
      if Int(below.trust) > Int(height.trust) { height.trust = below.trust }
    }

    heights[node] = height
  }

  heights
}

// The best route has the fewest doubtful links, and then the fewest setups.
fn best_routes(network: Network, trusts: [Trust]) -> graph.ShortestPaths {
  penalty = network.links.sum(link => link.setup_count()) + 1
  costs = List.filled_by(network.links.size, index => {
    u32(network.links[index].setup_count() + if trusts[index] is :doubtful { penalty } else { 0 })
  })

  // The lower node comes first, so that a link's direction can't settle a tie.
  edges = network.links.map(link => (Int(min(link.from, link.to)), Int(max(link.from, link.to))))
  map = graph.Network.undirected(network.names.size, edges)
    else panic("links join the network's nodes")

  // allow(slow-guard): the list that it checks has one item.
  map.shortest_paths([datum], costs)
}

// The markers that have a route, each after those on the way to it.
fn nearest_first(routes: graph.ShortestPaths) -> List<Node> {
  var reached = List<(Int, Node)>()
  for node in 0..routes.node_count {
    if node != datum and routes.cost(node) is some(cost) { reached.push((cost, node)) }
  }

  reached.sorted().map(((_, node)) => node)
}
