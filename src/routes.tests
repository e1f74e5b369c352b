import ./fixtures { Place, network_of }

// The least cost around a link, by trying all of the others until nothing improves.
fn plain_cost(network: Network, costs: [u32], avoided: Int) -> Int? {
  var least = Map<Node, Int>()
  least[network.links[avoided].to] = 0
  for _ in network.names {
    for index, link in network.links {
      if index == avoided { continue }
      for (here, there) in [(link.from, link.to), (link.to, link.from)] {
        cost = (least.get(here) else continue) + costs[index]
        if cost < (least.get(there) else Int.max_value()) { least[there] = cost }
      }
    }
  }

  least.get(network.links[avoided].from)
}

// The range is small, so that there are many ties, and links that cost nothing.
type Cost = u32 where it <= 5

fn routes_over(network: Network, costs: [u32]) -> Routes {
  var routes = Routes.new(network)
  for index, cost in costs { routes.add(network, index, cost) }
  routes
}

test "a route is the cheapest, passes no node twice, and is the same from either end" (
  walks: List<(Place, Place, Cost)>,
) {
  costs = walks.map(walk => u32(walk.2))
  network = network_of(walks.map(((from, to, _)) => (from, to, 0)))
  turned = network_of(walks.map(((from, to, _)) => (to, from, 0)))
  var routes = routes_over(network, costs), turned_routes = routes_over(turned, costs)
  for index, link in network.links {
    route = routes.around(network, index)
    expect route.map(steps => steps.sum(step => Int(costs[step.link])))
      == plain_cost(network, costs, index)

    steps = route else continue
    expect steps.all(step => step.link != index)
    passed = [link.to] + steps.map(step => network.end_of(step))
    expect passed == steps.map(step => network.end_of(step.reversed())) + [link.from]
    expect Set.of(passed).size == passed.size
    expect turned_routes.around(turned, index) == steps.reversed()
  }
}
