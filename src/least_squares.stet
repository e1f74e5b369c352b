// Finds the heights that best fit some measured rises.
//
// The heights are kept in fixed point, and floating point only proposes how to move them. They're
// moved until a bound on their error, which is worked out in integers, is small enough.
import graph
import ./network { Node, datum, nearest_first }
import ./normal_equations { Edge, Equations }

// Its weight is one over its variance.
pub data Observation { from: Node, to: Node, rise: Int, variance: Variance }
pub type Variance = Int where it >= 1

// One instrument unit, in fixed point.
const one = 1 << 62

// Rounding may be misled by twice this, which is under 0.001 mm.
const allowed_error = one / 32

// Each round gains many digits, so one or two are usual.
const max_rounds = 20

// Returns the heights that minimize the weighted sum of the squared corrections, each rounded to a
// whole unit. The datum is at zero, and a node with no route to it has no height.
pub fn solve(node_count: Size, observations: [Observation]) -> List<Int?> {
  tree = spanning_tree(node_count, observations)
  var is_reached = List.filled(node_count, false), heights = List.filled(node_count, i128(0))
  is_reached[datum] = true
  for branch in tree {
    is_reached[branch.to] = true
    heights[branch.to] = heights[branch.from] + i128(branch.rise) * one
  }

  error = refine(
    edit heights,
    observations.filter(each => is_reached[each.from] and each.from != each.to),
    tree,
  )

  // With the error added, a height that's exactly halfway always goes up. Otherwise its neighbor
  // might go the other way, and a correction would appear between them.
  List.filled_by(node_count, node => {
    if is_reached[node] { Int((heights[node] + error + one / 2).floor_div(one)) } else { none }
  })
}

// An observation for each node that has a route to the datum, turned so that it leads to that node.
// Each begins at the datum, or where an earlier one ends.
fn spanning_tree(node_count: Size, observations: [Observation]) -> List<Observation> {
  map = graph.Network.undirected(
    node_count,
    observations.map(each => (Int(each.from), Int(each.to))),
  ) else panic("observations join the nodes")

  // allow(slow-guard): the list that it checks has one item.
  routes = map.shortest_paths([datum], List.filled(observations.size, u32(1)))
  nearest_first(routes).map(node => {
    (base, index) = routes.last_step(node) else panic("a route leads to it")
    Observation { to, rise, variance, .. } = observations[index]
    Observation { from: base, to: node, rise: if to == node { rise } else { -rise }, variance }
  })
}

// Moves the heights to those of least squares, and returns the most that any is still off by.
fn refine(edit heights: [i128], observations: [Observation], tree: [Observation]) -> i128 {
  equations = Equations.of(heights.size, observations.map(each => {
    Edge { from: each.from, to: each.to, weight: 1.0 / F64(each.variance) }
  }))

  for _ in 0..max_rounds {
    loads = loads_on(heights, observations)
    if error_bound(loads, observations, tree) is some(error) and error <= allowed_error {
      return error
    }

    for node, shift in equations.solve(loads.map(load => F64(load) / F64(one))) {
      heights[node] += to_fixed_point(shift)
    }
  }

  panic("the heights converge")
}

// How hard its observations pull each node upward. At the least squares, that's zero for all but
// the datum.
fn loads_on(heights: [i128], observations: [Observation]) -> List<i128> {
  var loads = List.filled(heights.size, i128(0))
  for each in observations {
    pull = (i128(each.rise) * one - (heights[each.to] - heights[each.from])) / each.variance
    loads[each.to] += pull
    loads[each.from] -= pull
  }

  loads
}

// The most that the loads could shift any node, or none if that's too much to count.
//
// They're passed down the tree, which makes them a sum of equal and opposite pairs, one across each
// branch. Such a pair shifts no node by more than it would stretch that branch alone.
fn error_bound(loads: [i128], observations: [Observation], tree: [Observation]) -> i128? {
  // Rounding an observation's pull was like changing its rise by less than its variance.
  var error = i128(observations.sum(each => each.variance)), carried = copy loads
  for branch in reverse tree {
    error = try error.checked_add(try carried[branch.to].abs().checked_mul(branch.variance))
    carried[branch.from] += carried[branch.to]
  }

  error
}

fn to_fixed_point(units: F64) -> i128 {
  whole = units.trunc().to_int() else panic("a shift is no more than the rises")
  fraction = ((units - F64(whole)) * F64(one)).to_int() else panic("it's less than one unit")
  i128(whole) * one + fraction
}
