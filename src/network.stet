// The permanent markers, and the height differences between them.
//
// A known height is a link to the datum, which is the point at height zero. So a line between two
// known markers is a loop like any other, and a wrong known height is found like a wrong reading.
import ./records { KnownHeight }
import ./stretches { Stretch }

// An index into a Network's names. Ties between routes are settled by it, so it mustn't depend on
// which way a stretch was walked.
pub type Node = Size
pub const datum: Node = 0

pub type Source = stretch(Stretch) | known(KnownHeight)
pub data Link { from: Node, to: Node, rise: Int, length: Int, source: Source }

// Error grows with each setup, so a route with fewer is preferred.
pub fn Link.setup_count(self) -> Size {
  match @source {
    :stretch(stretch) => stretch.legs.size
    :known(_) => 0
  }
}

// The stretches are the first links, in the book's order.
pub data Network { names: List<Text>, links: List<Link> }

pub fn Network.of(take stretches: List<Stretch>, known_heights: [KnownHeight]) -> Network {
  var nodes = Map<Text, Node>(), links = List<Link>()
  nodes["(datum)"] = datum  // No marker's name has parentheses.
  for stretch in take stretches {
    (from, to) = end_nodes(edit nodes, stretch.start().name, stretch.end().name)
    links.push(Link {
      from,
      to,
      rise: stretch.rise(),
      length: stretch.length(),
      source: :stretch(stretch),
    })
  }

  for known in known_heights {
    from = node_named(edit nodes, known.name)
    links.push(Link { from, to: datum, rise: -Int(known.height), length: 0, source: :known(known) })
  }

  Network { names: nodes.keys(), links }
}

// If both ends are new, they're numbered in the order of their names.
fn end_nodes(edit nodes: Map<Text, Node>, start: Str, end: Str) -> (Node, Node) {
  if end < start { _ = node_named(edit nodes, end) }
  from = node_named(edit nodes, start)
  (from, node_named(edit nodes, end))
}

fn node_named(edit nodes: Map<Text, Node>, name: Str) -> Node {
  unused = nodes.size
  nodes.get_or_insert(name, unused)
}

// Every node but the datum, in the order that the links first name them.
pub fn Network.markers(self) -> List<Node> {
  var nodes = Set<Node>()
  for link in @links { nodes.extend([link.from, link.to]) }
  nodes.keys().filter(node => node != datum)
}

// A link, by its index, walked one way or the other.
pub data Step { link: Size, is_reversed: Bool = false }

pub fn Step.reversed(self) -> Step { Step { link: @link, is_reversed: not @is_reversed } }

pub fn Network.step_from(self, node: Node, link: Size) -> Step {
  Step { link, is_reversed: @links[link].from != node }
}

pub fn Network.end_of(self, step: Step) -> Node {
  if step.is_reversed { @links[step.link].from } else { @links[step.link].to }
}

pub fn Network.rise(self, step: Step) -> Int {
  if step.is_reversed { -@links[step.link].rise } else { @links[step.link].rise }
}

pub proof fn a_reversed_step_changes_the_sign(network: Network, step: Step) {
  require step.link < network.links.size

  claim network.rise(step.reversed()) == -network.rise(step)
}
