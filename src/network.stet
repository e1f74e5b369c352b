// The permanent markers, and the height differences between them.
//
// A known height is a link to the datum, which is the point at height zero. So a route between two
// known markers is a loop like any other, and a wrong known height is found like a wrong reading.
import graph
import ./records { KnownHeight }
import ./stretches { Stretch }

// An index into a Network's names. Ties between routes are settled by it, so it mustn't depend on
// which way a stretch was walked.
pub type Node = Size
pub const datum: Node = 0

pub type Source = stretch(Stretch) | known(KnownHeight)
pub data Link { from: Node, to: Node, rise: Int, length: Int, source: Source }

// Error grows with each setup, so a route with fewer is preferred.
pub fn Link.setup_count(self) -> Size {
  match @source {
    :stretch(stretch) => stretch.legs.size
    :known(_) => 0
  }
}

// The stretches are the first links, in the book's order.
pub type Network { pub readonly names: List<Text>, pub readonly links: List<Link> }
  // A marker has just one node,
  claim every i, name in @names {
    every j in 0..i { @names[j] != name }
  }
  // and each link says what was measured or given.
  claim every link in @links { link.matches_its_source(@names) }

spec fn Link.matches_its_source(self, names: [Text]) -> Bool {
  datum < @from < names.size and @to < names.size and match @source {
    :stretch(stretch) => @to != datum
      and names[@from] == stretch.legs[0].back.marker.name
      and names[@to] == stretch.legs[stretch.legs.size - 1].fore.marker.name
      and @rise
        == stretch.legs.sum(leg => leg.back.reading) - stretch.legs.sum(leg => leg.fore.reading)
    :known(known) => names[@from] == known.name and @to == datum and @rise == -known.height
  }
}

// It has a link for each stretch and then for each known height, and no others.
pub spec fn Network.is_from(self, stretches: [Stretch], known_heights: [KnownHeight]) -> Bool {
  @links.size == stretches.size + known_heights.size
    and (every i, stretch in stretches { @links[i].source is :stretch(its) and its == stretch })
    and every i, known in known_heights { @links[stretches.size + i].source == :known(known) }
}

spec fn are_in_order(nodes: Map<Text, Node>) -> Bool {
  nodes.size > 0
    and nodes.keys()[0] == "(datum)"
    and every i, entry in nodes.entry_list() { entry.value == i }
}

pub fn Network.of(take stretches: List<Stretch>, known_heights: [KnownHeight]) -> Network {
  claim result.is_from(old stretches, known_heights)

  var nodes = Map<Text, Node>(), links = List<Link>()
  nodes["(datum)"] = datum  // No marker's name has parentheses.
  for index, stretch in take stretches {
    invariant are_in_order(nodes)
    invariant every link in links { link.matches_its_source(nodes.keys()) }
    invariant links.size == index
    invariant every i in 0..index {
      links[i].source is :stretch(its) and its == (old stretches)[i]
    }

    (from, to) = end_nodes(edit nodes, stretch.start().name, stretch.end().name)
    links.push(Link {
      from,
      to,
      rise: stretch.rise(),
      length: stretch.length(),
      source: :stretch(stretch),
    })
  }

  for index, known in known_heights {
    invariant are_in_order(nodes)
    invariant every link in links { link.matches_its_source(nodes.keys()) }
    invariant links.size == (old stretches).size + index
    invariant every i, stretch in old stretches {
      links[i].source is :stretch(its) and its == stretch
    }

    invariant every i in 0..index {
      links[(old stretches).size + i].source == :known(known_heights[i])
    }

    from = node_named(edit nodes, known.name)
    links.push(Link { from, to: datum, rise: -Int(known.height), length: 0, source: :known(known) })
  }

  Network { names: nodes.keys(), links }
}

// The network of a book that has only the chosen links, which are given in order. Its nodes are
// numbered afresh, so ties between routes are settled as they would be in that book.
pub fn Network.only(self, chosen: [Size]) -> Network {
  claim result.links.size == chosen.size
  claim every index in chosen {
    any link in result.links { link.source == @links[index].source }
  }

  var stretches = List<Stretch>(), known_heights = List<KnownHeight>()
  for at, index in chosen {
    invariant stretches.size + known_heights.size == at
    invariant every done in chosen[..at] {
      done < @links.size and match @links[done].source {
        :stretch(stretch) => stretches.has(stretch)
        :known(known) => known_heights.has(known)
      }
    }

    match @links[index].source {
      :stretch(stretch) => stretches.push(stretch)
      :known(known) => known_heights.push(known)
    }
  }

  Network.of(stretches, known_heights)
}

// If both ends are new, they're numbered in the order of their names.
fn end_nodes(edit nodes: Map<Text, Node>, start: Str, end: Str) -> (Node, Node) {
  proved require are_in_order(nodes)
  claim are_in_order(nodes), (old nodes).keys().is_prefix_of(nodes.keys())
  claim result.0 < nodes.size and nodes.keys()[result.0] == start
  claim result.1 < nodes.size and nodes.keys()[result.1] == end

  if end < start { _ = node_named(edit nodes, end) }
  from = node_named(edit nodes, start)
  (from, node_named(edit nodes, end))
}

fn node_named(edit nodes: Map<Text, Node>, name: Str) -> Node {
  proved require are_in_order(nodes)
  claim are_in_order(nodes), (old nodes).keys().is_prefix_of(nodes.keys())
  claim result < nodes.size and nodes.keys()[result] == name

  unused = nodes.size
  nodes.get_or_insert(name, unused)
}

// Every node but the datum, in the order that the links first name them.
pub fn Network.markers(self) -> List<Node> {
  claim every node in result {
    node != datum and any link in @links { link.from == node or link.to == node }
  }

  var nodes = Set<Node>()
  for link in @links { nodes.extend([link.from, link.to]) }
  nodes.keys().filter(node => node != datum)
}

// The known markers that no stretch reaches. They're in the order that `markers` has them, since
// only their known heights name them.
pub fn Network.unreached_markers(self) -> List<Node> {
  var is_reached = List.filled(@names.size, false)
  for link in @links {
    if link.source is :known(_) { continue }
    is_reached[link.from] = true
    is_reached[link.to] = true
  }

  @links.map(link => link.from).filter(node => not is_reached[node])
}

// The markers that have a route from the datum, each after those on the way to it.
pub fn nearest_first(routes: graph.ShortestPaths) -> List<Node> {
  claim every node in result {
    datum < node < routes.node_count and routes.cost(node) is not none
  }

  claim every node in 1..routes.node_count { routes.cost(node) is none or result.has(node) }

  var reached = List<(Int, Node)>()
  for node in 0..routes.node_count {
    invariant every done in 1..node {
      routes.cost(done) is none or any pair in reached { pair.1 == done }
    }

    if node != datum and routes.cost(node) is some(cost) { reached.push((cost, node)) }
  }

  reached.sorted().map(((_, node)) => node)
}

// A link, by its index, walked one way or the other.
pub data Step { link: Size, is_reversed: Bool = false }

pub fn Step.reversed(self) -> Step { Step { link: @link, is_reversed: not @is_reversed } }

pub fn Network.step_from(self, node: Node, link: Size) -> Step {
  Step { link, is_reversed: @links[link].from != node }
}

pub fn Network.end_of(self, step: Step) -> Node {
  if step.is_reversed { @links[step.link].from } else { @links[step.link].to }
}

pub fn Network.rise(self, step: Step) -> Int {
  if step.is_reversed { -@links[step.link].rise } else { @links[step.link].rise }
}

pub proof fn a_reversed_step_changes_the_sign(network: Network, step: Step) {
  require step.link < network.links.size

  claim network.rise(step.reversed()) == -network.rise(step)
}

// Each step begins where the one before it ended.
pub spec fn Network.is_route(self, steps: [Step], from: Node, to: Node) -> Bool {
  last = steps.last() else return from == to
  link = @links.get(last.link) else return false
  (behind, ahead) = if last.is_reversed { (link.to, link.from) } else { (link.from, link.to) }
  ahead == to and @is_route(steps[..steps.size - 1], from, behind)
}

pub spec fn Network.is_circuit(self, steps: [Step]) -> Bool {
  steps.size > 0 and any start in 0..@names.size { @is_route(steps, start, start) }
}

pub spec fn Network.rise_along(self, steps: [Step]) -> Int { steps.sum(step => @signed_rise(step)) }

spec fn Network.signed_rise(self, step: Step) -> Int {
  link = @links.get(step.link) else return 0
  if step.is_reversed { -link.rise } else { link.rise }
}
