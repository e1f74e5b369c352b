// Adjusts the heights by least squares, using every stretch that isn't in doubt.
part proofs/adjustment

import graph
import ./doubt { Trust }
import ./least_squares { Observation, Variance }
import ./network { Link, Network, Node, Step, datum }

// What a stretch's error is taken to grow with. The fit is given for one `unit` of that.
pub table Weighting | unit: Str | variance_per_unit: Int {
  by_length         | "km"      | 100_000
  by_setups         | "setup"   | 1
}

const centimeters_per_meter = 100

fn Weighting.variance(self, link: Link) -> Variance {
  match self {
    :by_length => max(link.length, centimeters_per_meter)
    :by_setups => link.setup_count()
  }
}

// A marker is unchecked if leaving out one more stretch could leave it without a height.
pub type Status = held | adjusted | unchecked
pub data AdjustedHeight { units: Int, status: Status }

// A stretch's end's height, less its start's, less its rise. It's none if an end has no height.
pub type Correction = used(Int) | left_out(Int?)

pub fn Correction.units(self) -> Int? {
  match self {
    :used(units) => units
    :left_out(units) => units
  }
}

// `error` is the typical error in one unit of the weighting, in instrument units.
pub data Fit { error: Int, weighting: Weighting, spare_count: Int }

pub data Adjustment {
  heights: List<AdjustedHeight?>,  // One for each node. The datum has none.
  corrections: List<Correction?>,  // One for each link. A known height has none.
  fit: Fit?,                       // There's none if no stretch is spare.
}

// Takes each link's trust. The doubtful ones are those that Remeasure lists for a missed loop, or
// for repeats that differ.
pub fn Adjustment.of(network: Network, trusts: [Trust], weighting: Weighting) -> Adjustment {
  require trusts.size == network.links.size
  claim result.heights.size == network.names.size
  claim result.holds_the_known_heights(network, trusts)
  claim result.has_corrections_for(network)

  // A stretch is used just if it isn't doubtful and both of its ends have heights.
  claim every i, correction in result.corrections {
    (correction is some(:used(_)))
      == (trusts[i] is not :doubtful and result.corrected_rise(network, i) is not none)
  }

  heights = adjusted_heights(network.names.size, evidence_in(network, trusts, weighting))
  corrections = List.filled_by(trusts.size, i => correct(network.links[i], trusts[i], heights))
  fit = fit_of(network, heights, corrections, weighting)
  Adjustment { heights, corrections, fit }
}

// The corrected rises close any loop whose stretches all have corrections, listed or not.
pub proof fn corrected_rises_close_every_loop(
  adjustment: Adjustment,
  network: Network,
  steps: [Step],
  start: Node,
) {
  require adjustment.has_corrections_for(network), network.is_route(steps, start, start)
  require every step in steps { adjustment.corrected_rise(network, step.link) is not none }

  claim adjustment.rise_along(network, steps) == 0

  a_route_rises_by_its_ends(adjustment, network, steps, start, start)
}

// Whatever the doubtful stretches and known heights say, the heights are the same.
pub proof fn doubtful_links_pull_nothing(
  one: Network,
  other: Network,
  trusts: [Trust],
  weighting: Weighting,
) {
  require one.names == other.names, one.links.size == trusts.size, other.links.size == trusts.size
  require every i, trust in trusts { trust is :doubtful or one.links[i] == other.links[i] }

  claim if Adjustment.of(one, trusts, weighting) returns first
      and Adjustment.of(other, trusts, weighting) returns second {
    first.heights == second.heights
  }

  prove if evidence_in(one, trusts, weighting) returns first
      and evidence_in(other, trusts, weighting) returns second {
    first == second
  }
}

// Given the same trusts, the heights are the same whichever way each stretch was walked.
pub proof fn direction_changes_no_height(
  one: Network,
  other: Network,
  trusts: [Trust],
  weighting: Weighting,
) {
  require one.names == other.names, one.links.size == trusts.size, other.links.size == trusts.size
  require every i, link in one.links {
    link == other.links[i] or are_opposite(link, other.links[i])
  }

  claim if Adjustment.of(one, trusts, weighting) returns first
      and Adjustment.of(other, trusts, weighting) returns second {
    first.heights == second.heights
  }

  prove if evidence_in(one, trusts, weighting) returns first
      and evidence_in(other, trusts, weighting) returns second {
    first == second
  }
}

// What one link says about the heights, which are worked out from nothing else.
type Evidence = held(Node, Int) | observed(Observation) | nothing

fn evidence_in(network: Network, trusts: [Trust], weighting: Weighting) -> List<Evidence> {
  List.filled_by(trusts.size, i => evidence_from(network.links[i], trusts[i], weighting))
}

fn evidence_from(link: Link, trust: Trust, weighting: Weighting) -> Evidence {
  if trust is :doubtful or link.from == link.to { return :nothing }
  if link.source is :known(known) { return :held(link.from, known.height) }

  // The lower node comes first, so that the stretch's direction can't affect any rounding.
  :observed(Observation {
    from: min(link.from, link.to),
    to: max(link.from, link.to),
    rise: if link.from < link.to { link.rise } else { -link.rise },
    variance: weighting.variance(link),
  })
}

fn held_heights(node_count: Size, evidence: [Evidence]) -> List<Int?> {
  claim result.size == node_count
  claim every each in evidence {
    if each is :held(node, _) { node < node_count and result[node] is not none }
  }

  claim every node, height in result {
    if height is some(units) { evidence.has(:held(node, units)) }
  }

  var held = List<Int?>.filled(node_count, none)
  for each in evidence {
    if each is :held(node, units) { held[node] = units }
  }

  held
}

// A held marker can't move, so the datum stands in for it.
fn with_datum_for_held_ends(observation: Observation, held: [Int?]) -> Observation {
  Observation { from, to, rise, variance } = observation
  (behind, start) = if held[from] is some(height) { (datum, height) } else { (from, 0) }
  (ahead, end) = if held[to] is some(height) { (datum, height) } else { (to, 0) }
  Observation { from: behind, to: ahead, rise: rise + start - end, variance }
}

fn adjusted_heights(node_count: Size, evidence: [Evidence]) -> List<AdjustedHeight?> {
  held = held_heights(node_count, evidence)
  observations = evidence.filter_map(each => {
    if each is :observed(observation) { with_datum_for_held_ends(observation, held) } else { none }
  })

  solved = least_squares.solve(node_count, observations)
  is_unchecked = hang_on_one(node_count, observations)
  List.filled_by(node_count, node => {
    if held[node] is some(units) {
      AdjustedHeight { units, status: :held }
    } else if node != datum and solved[node] is some(units) {
      AdjustedHeight { units, status: if is_unchecked[node] { :unchecked } else { :adjusted } }
    } else {
      none
    }
  })
}

// For each node, whether there's one observation that all of its routes to the datum go through.
fn hang_on_one(node_count: Size, observations: [Observation]) -> List<Bool> {
  // Each observation gets a node in its middle, which then dominates the nodes that hang on it.
  var halves = List<(Int, Int)>()
  for index, each in observations {
    halves.extend([(Int(each.from), node_count + index), (Int(each.to), node_count + index)])
  }

  map = graph.Network.undirected(node_count + observations.size, halves)
    else panic("observations join the nodes")
  dominators = map.graph.dominators(datum)

  // In this order, a node comes after those that dominate it.
  var hangs = List.filled(map.graph.node_count, false)

  // allow(slow-guard): the list that it checks has one item.
  for node in reverse map.graph.postorder([datum]) {
    above = dominators.immediate_dominator(node) else continue
    hangs[node] = above >= node_count or hangs[above]
  }

  hangs.truncate(node_count)
  hangs
}

fn correct(link: Link, trust: Trust, heights: [AdjustedHeight?]) -> Correction? {
  if link.source is :known(_) { return none }
  start = heights[link.from] else return :left_out(none)
  end = heights[link.to] else return :left_out(none)
  units = end.units - start.units - link.rise
  if trust is :doubtful { :left_out(units) } else { :used(units) }
}

fn fit_of(
  network: Network,
  heights: [AdjustedHeight?],
  corrections: [Correction?],
  weighting: Weighting,
) -> Fit? {
  var used_count = 0, squares = 0.0
  for index, correction in corrections {
    some(:used(units)) = correction else continue
    used_count += 1
    squares += F64(units).powi(2) * F64(weighting.variance_per_unit)
      / F64(weighting.variance(network.links[index]))
  }

  spare_count = used_count - heights.count(height => height?.status is some(:adjusted | :unchecked))
  if spare_count == 0 { return none }
  error = (squares / F64(spare_count)).sqrt().round().to_int() else panic("the fit is finite")
  Fit { error, weighting, spare_count }
}

// The rest of this file defines the claims' terms.

spec fn Adjustment.units_at(self, node: Int) -> Int? { (try try @heights.get(node)).units }

// Each known height that isn't doubtful is held, and each held height is one of those, unmoved.
spec fn Adjustment.holds_the_known_heights(self, network: Network, trusts: [Trust]) -> Bool {
  (every i, link in network.links {
    if link.source is :known(_) and trusts.get(i) is some(:checked | :unchecked) {
      @heights.get(link.from) is some(some(height)) and height.status is :held
    }
  })
    and every node, entry in @heights {
      if entry is some(height) and height.status is :held {
        any i, link in network.links {
          link.from == node
            and link.source is :known(known)
            and known.height == height.units
            and trusts.get(i) is some(:checked | :unchecked)
        }
      }
    }
}

// A stretch has a corrected rise just if both of its ends have heights, and it's their difference.
spec fn Adjustment.has_corrections_for(self, network: Network) -> Bool {
  @corrections.size == network.links.size and every i, link in network.links {
    if link.source is :stretch(_)
        and @units_at(link.from) is some(start)
        and @units_at(link.to) is some(end) {
      @corrected_rise(network, i) == end - start
    } else {
      @corrected_rise(network, i) is none
    }
  }
}

spec fn Adjustment.corrected_rise(self, network: Network, index: Int) -> Int? {
  link = try network.links.get(index)
  match try try @corrections.get(index) {
    :used(units) | :left_out(some(units)) => link.rise + units
    :left_out(none) => none
  }
}

spec fn Adjustment.rise_along(self, network: Network, steps: [Step]) -> Int {
  steps.sum(step => {
    rise = @corrected_rise(network, step.link) else 0
    if step.is_reversed { -rise } else { rise }
  })
}

// They're one stretch, walked from either end.
spec fn are_opposite(out: Link, home: Link) -> Bool {
  out.source is :stretch(there)
    and home.source is :stretch(again)
    and again.legs.size == there.legs.size
    and home.from == out.to
    and home.to == out.from
    and home.rise == -out.rise
    and home.length == out.length
}
