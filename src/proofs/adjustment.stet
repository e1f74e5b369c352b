// The lemma that closes each loop of corrected rises.
part of adjustment

proof fn a_route_rises_by_its_ends(
  adjustment: Adjustment,
  network: Network,
  steps: [Step],
  from: Node,
  to: Node,
) {
  require adjustment.has_corrections_for(network), network.is_route(steps, from, to)
  require every step in steps { adjustment.corrected_rise(network, step.link) is not none }

  claim adjustment.rise_along(network, steps)
    == (adjustment.units_at(to) else 0) - (adjustment.units_at(from) else 0)

  if steps.last() is some(last) {
    link = network.links[last.link]
    a_route_rises_by_its_ends(
      adjustment,
      network,
      steps[..steps.size - 1],
      from,
      if last.is_reversed { link.to } else { link.from },
    )
  }
}
