// Tests the rest of a book without its suspects. A run and its return can share an error, and then
// the loops of the whole book blame only one of them.
import ./doubt { Finding, links_not_in_doubt }
import ./loops { Loop, Tolerance }
import ./network { Network, Step }
import ./suspects

// Tests the links that aren't in doubt as a book of their own, until no loop misses. It puts what's
// blamed in doubt, and returns the loops that missed.
pub fn test_the_rest(
  network: Network,
  edit findings: [Finding],
  tolerance: Tolerance,
) -> List<Loop> {
  claim every circuit in result { circuit.is_in(network) and circuit.is_held_to(tolerance) }
  claim every link, before in old findings {
    if before.trust() is :doubtful { findings[link] == before }
  }

  claim if any finding in findings { finding.trust() is :doubtful } {
    loops.find(network.only(links_not_in_doubt(findings)), tolerance)
      .all(circuit => circuit.closes())
  }

  var missed = List<Loop>()
  loop {
    rest = links_not_in_doubt(findings)
    if rest.size == findings.size { return missed }
    circuits = loops.find(network.only(rest), tolerance)
    if circuits.all(circuit => circuit.closes()) { return missed }

    // Every missed loop has a suspect, so there's less to test each time.
    for i, verdict in suspects.judge(rest.size, circuits) {
      if verdict.is_blamed() { findings[rest[i]].fails_retest = true }
    }

    for circuit in circuits {
      if circuit.closes() { continue }
      steps = circuit.steps.map(step => Step { ..step, link: rest[step.link] })
      missed.push(loops.measure(network, steps, tolerance))
    }
  }
}
