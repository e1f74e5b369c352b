// Works out all that a book shows: its stretches, loops and heights, and what to remeasure.
import graph
import ./book { Book }
import ./doubt { Finding, Trust, links_not_in_doubt }
import ./heights { Height, are_heights_of }
import ./lines { Line }
import ./loops { Loop, Tolerance }
import ./network { Network, Node, Step }
import ./stretches { FlawedSetup, Run }
import ./suspects { is_only_cause }

// Both are in instrument units.
pub data Tolerances { loop_miss: Tolerance, repeat_spread: Tolerance }

pub data Survey {
  network: Network,
  findings: List<Finding>,       // One for each link.
  whole_book_loops: List<Loop>,  // They come first under Loops,
  retest_misses: List<Loop>,     // and then these, which miss once the suspects are left out.
  heights: Map<Node, Height>,
  loose: List<Run>,
  flawed: List<FlawedSetup>,
  missed_lines: List<Line>,
  unanchored: List<Size>,  // The first link of each group that has no route to a known height.
}

pub fn Survey.of(book: Book, tolerances: Tolerances) -> Survey {
  claim result.findings.size == result.network.links.size
  claim every circuit in result.whole_book_loops { circuit.is_in(result.network) }
  claim every circuit in result.whole_book_loops { circuit.is_held_to(tolerances.loop_miss) }
  claim every circuit in result.retest_misses {
    circuit.is_in(result.network) and circuit.is_held_to(tolerances.loop_miss)
  }

  claim are_heights_of(
    result.heights,
    result.network,
    result.findings.map(finding => finding.trust()),
  )

  claim every line in result.missed_lines {
    line.circuit.is_in(result.network)
      and line.circuit.is_held_to(tolerances.loop_miss)
      and not line.circuit.closes()
  }

  // The network has nothing that isn't in the book, and all of its known heights.
  claim every link in result.network.links {
    match link.source {
      :stretch(stretch) => stretch.is_from(book.setups)
      :known(known) => book.known.has(known)
    }
  }

  claim every known in book.known {
    any link in result.network.links { link.source == :known(known) }
  }

  // Nothing that was linked is left out.
  claim if stretches.link(book.setups) returns linked {
    result.network.is_from(linked.stretches, book.known)
      and result.loose == linked.loose
      and result.flawed == linked.flawed
  }

  // One bad link is never trusted.
  claim every bad, finding in result.findings {
    every error: Int {
      if is_only_cause(result.whole_book_loops, bad, error) {
        finding.trust() is :doubtful
          and finding.verdict is :explains_misses(range)
          and range.has(error)
      }
    }
  }

  // If anything is in doubt, the rest has no loop that misses, as a book of its own.
  claim if any finding in result.findings { finding.trust() is :doubtful } {
    every circuit in loops.find(
      result.network.only(links_not_in_doubt(result.findings)),
      tolerances.loop_miss,
    ) {
      -circuit.allowed <= circuit.miss <= circuit.allowed
    }
  }

  // Given a known height, a survey that passes leaves no marker without one.
  claim if not book.known.is_empty() and not result.needs_remeasuring() {
    result.has_every_height()
  }

  stretches.Linked { stretches: measured, loose, flawed } = stretches.link(book.setups)
  network = Network.of(measured, book.known)
  whole_book_loops = loops.find(network, tolerances.loop_miss)
  verdicts = suspects.judge(network.links.size, whole_book_loops)
  var findings = List.filled_by(
    verdicts.size,
    i => Finding.of(network.links[i], verdicts[i], tolerances.repeat_spread),
  )
  retest_misses = test_the_rest(network, edit findings, tolerances.loop_miss)
  carried = heights.carry(network, findings.map(finding => finding.trust()))
  missed_lines = lines.missed(network, links_not_in_doubt(findings), tolerances.loop_miss)

  // A crew that gives no known height may only be checking its loops.
  unanchored = if book.known.is_empty() {
    List<Size>()
  } else {
    unanchored_groups(network, carried)
  }

  Survey {
    network,
    findings,
    whole_book_loops,
    retest_misses,
    heights: carried,
    loose,
    flawed,
    missed_lines,
    unanchored,
  }
}

// A run and its return can share an error, and then the loops blame only one of them. So this tests
// the links that aren't in doubt as a book of their own, until no loop misses. It puts what's
// blamed in doubt, and returns the loops that missed.
fn test_the_rest(network: Network, edit findings: [Finding], tolerance: Tolerance) -> List<Loop> {
  claim every circuit in result { circuit.is_in(network) and circuit.is_held_to(tolerance) }
  claim every link, before in old findings {
    if before.trust() is :doubtful { findings[link] == before }
  }

  claim if any finding in findings { finding.trust() is :doubtful } {
    loops.find(network.only(links_not_in_doubt(findings)), tolerance)
      .all(circuit => circuit.closes())
  }

  var missed = List<Loop>()
  loop {
    rest = links_not_in_doubt(findings)
    if rest.size == findings.size { return missed }
    circuits = loops.find(network.only(rest), tolerance)
    if circuits.all(circuit => circuit.closes()) { return missed }

    // Every missed loop has a suspect, so there's less to test each time.
    for i, verdict in suspects.judge(rest.size, circuits) {
      if verdict.is_blamed() { findings[rest[i]].fails_retest = true }
    }

    for circuit in circuits {
      if circuit.closes() { continue }
      steps = circuit.steps.map(step => Step { ..step, link: rest[step.link] })
      missed.push(loops.measure(network, steps, tolerance))
    }
  }
}

// One for each link.
pub fn Survey.trusts(self) -> List<Trust> { @findings.map(finding => finding.trust()) }

pub fn Survey.needs_remeasuring(self) -> Bool {
  @findings.any(finding => finding.trust() is not :checked)
    or not @loose.is_empty()
    or not @flawed.is_empty()
    or not @missed_lines.is_empty()
    or not @unanchored.is_empty()
}

// Groups the links that have no heights by the markers that they share, and returns each group's
// first link, in order.
fn unanchored_groups(network: Network, carried: Map<Node, Height>) -> List<Size> {
  claim result.is_empty() == every link in network.links { carried.has(link.from) }

  var joined = graph.UnionFind.new()
  for link in network.links { _ = joined.union(link.from, link.to) }

  var first_links = Map<Node, Size>()
  for index, link in network.links {
    if not carried.has(link.from) { _ = first_links.get_or_insert(joined.find(link.from), index) }
  }

  first_links.values()
}

pub spec fn Survey.has_every_height(self) -> Bool {
  every node in @network.markers() { @heights.has(node) }
}
