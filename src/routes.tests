import ./fixtures { Place, network_of }

// The least cost from a node to each other one, by trying every link until nothing improves.
fn plain_costs(network: Network, costs: [u32], from: Node) -> Map<Node, Int> {
  var least = Map<Node, Int>()
  least[from] = 0
  for _ in network.names {
    for index, link in network.links {
      for (here, there) in [(link.from, link.to), (link.to, link.from)] {
        cost = (least.get(here) else continue) + costs[index]
        if cost < (least.get(there) else Int.max_value()) { least[there] = cost }
      }
    }
  }

  least
}

// The range is small, so that there are many ties, and links that cost nothing.
type Cost = u32 where it <= 5

test "a route is the cheapest, passes no node twice, and is the same from either end" (
  walks: List<(Place, Place, Cost)>,
) {
  network = network_of(walks.map(((from, to, _)) => (from, to, 0)))
  costs = walks.map(walk => u32(walk.2))
  var routes = Routes.new(network)
  for index, cost in costs { routes.add(network, index, cost) }

  for from in 0..network.names.size {
    least = plain_costs(network, costs, from)
    for to in 0..network.names.size {
      route = routes.cheapest(network, from, to)
      expect route.map(steps => steps.sum(step => Int(costs[step.link]))) == least.get(to)

      steps = route else continue
      passed = [from] + steps.map(step => network.end_of(step))
      expect passed == steps.map(step => network.end_of(step.reversed())) + [to]
      expect Set.of(passed).size == passed.size
      expect routes.cheapest(network, to, from) == steps.reversed().map(step => step.reversed())
    }
  }
}
