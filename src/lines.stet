// Tests each line that was run both ways. A steady drift adds up along a line faster than the
// allowance does, so the whole line can miss though each of its sections closes.
import ./loops { Loop, Tolerance }
import ./network { Network, Node, Step }

// A chain or ring of two or more sections. `circuit` goes out by each one's earlier stretch, and
// back by its later one.
pub data Line { first_link: Size, circuit: Loop }

// The only two stretches between two markers, both taken from the same end.
data Section { earlier: Step, later: Step }

fn Section.reversed(self) -> Section {
  Section { earlier: @earlier.reversed(), later: @later.reversed() }
}

fn Section.is_same_as(self, other: Section) -> Bool { @earlier.link == other.earlier.link }

// The two sections that leave a marker which no other stretch meets.
type Passage = [Section; 2]

// Returns the lines that miss, lowest first. Only `links`, which are in order, count.
pub fn missed(network: Network, links: [Size], tolerance: Tolerance) -> List<Line> {
  claim every line in result {
    line.circuit.is_in(network) and line.circuit.is_held_to(tolerance) and not line.circuit.closes()
  }

  var passages = passages_in(network, links), found = List<Line>()
  for node in 0..passages.size {
    passage = passages[node].take() else continue
    sections = line_through(network, edit passages, passage)
    out = sections.map(section => section.earlier)
    back = sections.reversed().map(section => section.later.reversed())
    circuit = loops.measure(network, out + back, tolerance)
    if circuit.closes() { continue }
    first = out.min_by(step => step.link) else panic("a line has sections")
    found.push(Line { first_link: first.link, circuit })
  }

  found.sorted_by(line => line.first_link)
}

// One for each node. It's none where a line can't go on.
fn passages_in(network: Network, links: [Size]) -> List<Passage?> {
  var leaving = List.filled(network.names.size, List<Step>())
  for index in links {
    link = network.links[index]
    if link.source is :known(_) { continue }
    leaving[link.from].push(Step { link: index })
    leaving[link.to].push(Step { link: index, is_reversed: true })
  }

  List.filled_by(leaving.size, node => passage_at(network, node, leaving[node]))
}

// `leaving` has all of the stretches that meet the marker, in order.
fn passage_at(network: Network, node: Node, leaving: [Step]) -> Passage? {
  // A line goes on only where just two sections meet. So two stretches have to lead to one neighbor
  // and two to another, and none back to this marker. The sort keeps each pair in the book's order.
  if leaving.size != 4 { return none }
  steps = leaving.sorted_by(step => network.end_of(step))
  ends = steps.map(step => network.end_of(step))
  are_two_pairs = ends[0] == ends[1] and ends[1] != ends[2] and ends[2] == ends[3]
  if not are_two_pairs or ends.has(node) { return none }

  [Section { earlier: steps[0], later: steps[1] }, Section { earlier: steps[2], later: steps[3] }]
}

// A line's sections, from end to end. It takes the passages that it goes through.
fn line_through(network: Network, edit passages: [Passage?], start: Passage) -> List<Section> {
  ahead = follow(network, edit passages, start[0])
  is_ring = ahead[ahead.size - 1].is_same_as(start[1])
  if is_ring { return ahead }
  behind = follow(network, edit passages, start[1])
  behind.reversed().map(section => section.reversed()) + ahead
}

fn follow(network: Network, edit passages: [Passage?], first: Section) -> List<Section> {
  var sections: List<Section> = [first], last = first
  while passages[network.end_of(last.earlier)].take() is some([one, other]) {
    last = if one.is_same_as(last) { other } else { one }
    sections.push(last)
  }

  sections
}
