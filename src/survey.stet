// Works out all that a book shows: its stretches, loops and heights, and what to remeasure.
import ./book { Book }
import ./doubt { Finding, Trust, links_not_in_doubt }
import ./groups
import ./heights { Height, are_heights_of }
import ./lines
import ./loops { Loop, Tolerance }
import ./network { Network, Node }
import ./remeasure { Entry, flawed_setups_in, loose_runs_in }
import ./retest
import ./stretches
import ./suspects { is_only_cause }

// Both are in instrument units.
pub data Tolerances { loop_miss: Tolerance, repeat_spread: Tolerance }

pub data Survey {
  network: Network,
  findings: List<Finding>,       // One for each link.
  whole_book_loops: List<Loop>,  // They come first under Loops,
  retest_misses: List<Loop>,     // and then these, which miss once the suspects are left out.
  heights: Map<Node, Height>,
  remeasure: List<Entry>,
}

pub fn Survey.of(book: Book, tolerances: Tolerances) -> Survey {
  claim result.findings.size == result.network.links.size
  claim every circuit in result.whole_book_loops { circuit.is_in(result.network) }
  claim every circuit in result.whole_book_loops { circuit.is_held_to(tolerances.loop_miss) }
  claim every circuit in result.retest_misses {
    circuit.is_in(result.network) and circuit.is_held_to(tolerances.loop_miss)
  }

  claim are_heights_of(
    result.heights,
    result.network,
    result.findings.map(finding => finding.trust()),
  )

  claim every entry in result.remeasure {
    if entry is :missed_line(line) {
      line.circuit.is_in(result.network)
        and line.circuit.is_held_to(tolerances.loop_miss)
        and not line.circuit.closes()
    }
  }

  // Remeasure has just the links that are in doubt, or that no loop checks.
  claim every link, finding in result.findings {
    result.remeasure.has(:link(link)) == (finding.trust() is not :checked)
  }

  // The network has nothing that isn't in the book, and all of its known heights.
  claim every link in result.network.links {
    match link.source {
      :stretch(stretch) => stretch.is_from(book.setups)
      :known(known) => book.known.has(known)
    }
  }

  claim every known in book.known {
    any link in result.network.links { link.source == :known(known) }
  }

  // Nothing that was linked is left out.
  claim if stretches.link(book.setups) returns linked {
    result.network.is_from(linked.stretches, book.known)
      and loose_runs_in(result.remeasure) == linked.loose
      and flawed_setups_in(result.remeasure) == linked.flawed
  }

  // One bad link is never trusted.
  claim every bad, finding in result.findings {
    every error: Int {
      if is_only_cause(result.whole_book_loops, bad, error) {
        finding.trust() is :doubtful
          and finding.verdict is :explains_misses(range)
          and range.has(error)
      }
    }
  }

  // If anything is in doubt, the rest has no loop that misses, as a book of its own.
  claim if any finding in result.findings { finding.trust() is :doubtful } {
    every circuit in loops.find(
      result.network.only(links_not_in_doubt(result.findings)),
      tolerances.loop_miss,
    ) {
      -circuit.allowed <= circuit.miss <= circuit.allowed
    }
  }

  // Given a known height, a survey that passes leaves no marker without one.
  claim if not book.known.is_empty() and not result.needs_remeasuring() {
    result.has_every_height()
  }

  stretches.Linked { stretches: measured, loose, flawed } = stretches.link(book.setups)
  network = Network.of(measured, book.known)
  whole_book_loops = loops.find(network, tolerances.loop_miss)
  verdicts = suspects.judge(network.links.size, whole_book_loops)
  var findings = List.filled_by(
    verdicts.size,
    i => Finding.of(network.links[i], verdicts[i], tolerances.repeat_spread),
  )
  retest_misses = retest.test_the_rest(network, edit findings, tolerances.loop_miss)
  carried = heights.carry(network, findings.map(finding => finding.trust()))
  missed_lines = lines.missed(network, links_not_in_doubt(findings), tolerances.loop_miss)

  // A crew that gives no known height may only be checking its loops.
  groups_without_heights = if book.known.is_empty() {
    List<Size>()
  } else {
    groups.without_heights(network, carried)
  }

  entries = remeasure.list(findings, loose, flawed, missed_lines, groups_without_heights)
  Survey {
    network,
    findings,
    whole_book_loops,
    retest_misses,
    heights: carried,
    remeasure: entries,
  }
}

// One for each link.
pub fn Survey.trusts(self) -> List<Trust> { @findings.map(finding => finding.trust()) }

pub fn Survey.needs_remeasuring(self) -> Bool { not @remeasure.is_empty() }

pub spec fn Survey.has_every_height(self) -> Bool {
  every node in @network.markers() { @heights.has(node) }
}
