// Finds closed loops, and how far each misses its start.
import graph
import ./network { Network, Node, Step }

// The miss that's allowed in a loop of 1 km, in instrument units. A meter is far beyond any
// standard.
pub type Tolerance = Int where 0 <= it <= 100_000

// `miss` is how much higher the loop ends than it began. No link is in `steps` twice.
pub data Loop { steps: List<Step>, length: Int, miss: Int, allowed: Int }

pub fn Loop.closes(self) -> Bool { @miss.abs() <= @allowed }

const centimeters_per_km = 100_000

// The tolerance times the square root of the length in km, rounded down.
fn allowed_miss(length: Int, tolerance: Tolerance) -> Int {
  require length >= 0
  claim result >= 0 and result * result * 100_000 <= tolerance * tolerance * length
  claim (result + 1) * (result + 1) * 100_000 > tolerance * tolerance * length

  Int(i128(tolerance * tolerance) * length / centimeters_per_km).isqrt()
}

// A link whose ends are already connected makes a loop with the shortest route over earlier links.
// Every other loop in the network is a sum of these, and short loops place an error most closely.
pub fn find(network: Network, tolerance: Tolerance) -> List<Loop> {
  claim every circuit in result { circuit.is_in(network) }

  var earlier = Routes.new(network.names.size), found = List<Loop>()
  for index, link in network.links {
    if earlier.shortest(network, link.to, link.from) is some(route) {
      found.push(measure(network, route + [Step { link: index }], tolerance))
    }

    earlier.add(network, index)
  }

  found
}

fn measure(network: Network, take steps: List<Step>, tolerance: Tolerance) -> Loop {
  // The search that proposes a loop isn't proved, so each one is checked.
  require returns_to_its_start(network, steps), repeats_no_link(steps)
  claim result.is_in(network)

  length = steps.sum(step => network.links[step.link].length)
  miss = steps.sum(step => network.rise(step))
  Loop { steps, length, miss, allowed: allowed_miss(length, tolerance) }
}

fn returns_to_its_start(network: Network, steps: [Step]) -> Bool {
  claim if result { network.is_circuit(steps) }

  last = steps.last() else return false
  var at = network.end_of(last)
  for i, step in steps {
    invariant network.is_route(steps[..i], network.end_of(last), at)

    if network.end_of(step.reversed()) != at { return false }
    at = network.end_of(step)
  }

  true
}

fn repeats_no_link(steps: [Step]) -> Bool {
  claim if result { are_distinct(steps) }

  var seen = Set<Size>()
  for step in steps {
    if seen.has(step.link) { return false }
    seen.add(step.link)
  }

  true
}

pub spec fn Loop.is_in(self, network: Network) -> Bool {
  network.is_circuit(@steps) and are_distinct(@steps) and @miss == network.rise_along(@steps)
}

pub spec fn are_distinct(steps: [Step]) -> Bool {
  every i, step in steps {
    every j in 0..i { steps[j].link != step.link }
  }
}

// Routes over the links that have been added so far.
type Routes {
  best_links: List<Map<Node, Size>>,  // For each node, the shortest link to each of its neighbors.
  connected: graph.UnionFind,
  search: graph.Search,
}

fn Routes.new(node_count: Size) -> Routes {
  Routes {
    best_links: List.filled(node_count, Map<Node, Size>()),
    connected: graph.UnionFind.new(),
    search: graph.Search.new(node_count),
  }
}

fn Routes.add(edit self, network: Network, index: Size) {
  link = network.links[index]
  _ = @connected.union(link.from, link.to)
  for (node, neighbor) in [(link.from, link.to), (link.to, link.from)] {
    edit best = @best_links[node].get_or_insert(neighbor, index)
    if link.setup_count() < network.links[best].setup_count() { best = index }
  }
}

fn Routes.shortest(edit self, network: Network, from: Node, to: Node) -> List<Step>? {
  if @connected.find(from) != @connected.find(to) { return none }

  // Starting from the end with fewer neighbors avoids visiting all of a hub's, such as the datum's.
  // A tie goes by the nodes, so that the route is the same whichever end is `from`.
  if (@best_links[from].size, from) <= (@best_links[to].size, to) {
    return @search_from(network, from, to)
  }

  @search_from(network, to, from).reversed().map(step => step.reversed())
}

fn Routes.search_from(edit self, network: Network, from: Node, to: Node) -> List<Step> {
  // allow(slow-guard): the list that it checks has one item.
  @search.start([graph.Step { to: from, cost: 0 }])
  while @search.next() is some((node, _)) and node != to {
    for neighbor, index in @best_links[node] {
      cost = u32(network.links[index].setup_count())
      _ = @search.relax(graph.Step { to: neighbor, cost, edge: u32(index) })
    }
  }

  path = @search.paths.path(to) else panic("connected nodes have a route")
  List.filled_by(path.edges.size, i => network.step_from(path.nodes[i], path.edges[i]))
}
