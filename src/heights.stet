// Carries heights out from the known ones. Each is the exact sum along one route, with no
// adjustment.
part proofs/heights

import graph
import ./doubt { Trust }
import ./network { Network, Node, Step, datum, nearest_first }

// It was carried from `base` over `link`, and has the least trust of any link on its route.
pub data Height { units: Int, base: Node, link: Size, trust: Trust }

// Given each link's trust, returns a height for each marker that has a route to a known one.
pub fn carry(network: Network, trusts: [Trust]) -> Map<Node, Height> {
  require trusts.size == network.links.size
  claim are_heights_of(result, network, trusts)

  routes = best_routes(network, trusts)
  order = nearest_first(routes)
  var heights = Map<Node, Height>()
  for index, node in order {
    invariant every marker, height in heights { height.has_a_route(marker, network, trusts) }
    invariant every done in order[..index] { heights.has(done) }
    invariant every marker, _ in heights { order.has(marker) }

    (base, link) = routes.last_step(node) else panic("a route leads to it")
    step = network.step_from(base, link)
    var height = Height { units: network.rise(step), base, link, trust: trusts[link] }
    prove network.is_route([step], base, node)
    if base != datum {
      below = heights.get(base) else panic("a nearer marker has its height")
      height.units += below.units
      if Int(below.trust) > Int(height.trust) { height.trust = below.trust }
      proof a_route_goes_on(below, height, step, node, network, trusts)
    } else {
      proof a_route_is_enough(height, Route { steps: [step] }, node, network, trusts)
    }

    heights[node] = height
  }

  heights
}

// The best route has the fewest doubtful links, and then the fewest setups.
fn best_routes(network: Network, trusts: [Trust]) -> graph.ShortestPaths {
  claim result.node_count == network.names.size and result.cost(datum) is not none
  claim every node in 1..network.names.size {
    if result.last_step(node) is some((base, index)) {
      network.links.get(index) is some(link)
        and ((link.from == base and link.to == node) or (link.from == node and link.to == base))
    }
  }

  claim every link in network.links {
    (result.cost(link.from) is none) == (result.cost(link.to) is none)
  }

  penalty = network.links.sum(link => link.setup_count()) + 1
  costs = List.filled_by(network.links.size, index => {
    u32(network.links[index].setup_count() + if trusts[index] is :doubtful { penalty } else { 0 })
  })

  // The lower node comes first, so that a link's direction can't settle a tie.
  edges = network.links.map(link => (Int(min(link.from, link.to)), Int(max(link.from, link.to))))
  map = graph.Network.undirected(network.names.size, edges)
    else panic("links join the network's nodes")

  // allow(slow-guard): the list that it checks has one item.
  routes = map.shortest_paths([datum], costs)

  // The library's claims don't rule out a cost so great that it reads as no route.
  if network.links.any(link => (routes.cost(link.from) is none) != (routes.cost(link.to) is none)) {
    panic("a route goes on over every link that it reaches")
  }

  routes
}

// The rest of this file defines the claims' terms.

// Each height has a route, and the heights go on as far as the links do.
pub spec fn are_heights_of(heights: Map<Node, Height>, network: Network, trusts: [Trust]) -> Bool {
  (every node, height in heights { height.has_a_route(node, network, trusts) })
    and every link in network.links {
      heights.has(link.from) == (link.to == datum or heights.has(link.to))
    }
}

spec data Route { steps: List<Step> }

spec fn Height.has_a_route(self, node: Node, network: Network, trusts: [Trust]) -> Bool {
  any route: Route { @is_carried_along(route.steps, node, network, trusts) }
}

// It's the exact sum along an unbroken route from the datum, which ends with the step that it
// names. Its trust is that of the worst link on the way.
spec fn Height.is_carried_along(
  self,
  steps: [Step],
  node: Node,
  network: Network,
  trusts: [Trust],
) -> Bool {
  last = steps.last() else return false
  network.is_route(steps, datum, node)
    and @units == network.rise_along(steps)
    and last.link == @link
    and network.is_route([last], @base, node)
    and (every step in steps {
      trusts.get(step.link) is some(trust) and Int(trust) <= Int(@trust)
    })
    and any step in steps { trusts.get(step.link) == @trust }
}
