// Solves a network's normal equations in floating point, by conjugate gradients.
//
// Each edge is like a spring between two nodes, and the datum can't move. Given a load on each
// node, the solution is the shift of each node at which the springs balance the loads.
import math
import random
import ./network { Node, datum }

// Its ends differ, and its weight is positive.
pub data Edge { from: Node, to: Node, weight: F64 }

// A node as it was eliminated, with the sum of its edges' weights and each neighbor's part of that.
data Pivot { node: Node, weight: F64, shares: List<(Node, F64)> }

// The pivots are an approximate Cholesky factor, which only decides how soon the solution is found.
pub type Equations { edges: List<Edge>, pivots: List<Pivot> }

// Every edge has to have a route to the datum.
pub fn Equations.of(node_count: Size, take edges: List<Edge>) -> Equations {
  pivots = factor(node_count, edges)
  Equations { edges, pivots }
}

// The error shrinks to this part of the solution, by a measure that's a sum of squares.
const squared_precision = 1e-20

// The datum's shift is zero whatever its load, and so is that of a node with no edges.
pub fn Equations.solve(self, loads: [F64]) -> List<F64> {
  var shifts = List.filled(loads.size, 0.0), unbalanced = copy loads, direction = @estimate(loads)
  var error = math.dot(unbalanced, direction)
  goal = error * squared_precision
  while error > goal {
    balanced = @loads_for(direction)
    distance = error / math.dot(direction, balanced)
    for node in 0..loads.size {
      shifts[node] += distance * direction[node]
      unbalanced[node] -= distance * balanced[node]
    }

    remaining = @estimate(unbalanced)
    earlier_error = replace(edit error, math.dot(unbalanced, remaining))
    for node, shift in remaining {
      direction[node] = shift + error / earlier_error * direction[node]
    }
  }

  shifts
}

fn Equations.loads_for(self, shifts: [F64]) -> List<F64> {
  var loads = List.filled(shifts.size, 0.0)
  for edge in @edges {
    force = edge.weight * (shifts[edge.to] - shifts[edge.from])
    loads[edge.to] += force
    loads[edge.from] -= force
  }

  loads
}

// The solution according to the pivots.
fn Equations.estimate(self, loads: [F64]) -> List<F64> {
  var passed_on = copy loads, shifts = List.filled(loads.size, 0.0)
  for pivot in @pivots {
    for (neighbor, share) in pivot.shares { passed_on[neighbor] += share * passed_on[pivot.node] }
  }

  for pivot in reverse @pivots {
    var shift = passed_on[pivot.node] / pivot.weight
    for (neighbor, share) in pivot.shares { shift += share * shifts[neighbor] }
    shifts[pivot.node] = shift
  }

  shifts
}

// Eliminates every node but the datum, taking first the one that has the fewest neighbors.
fn factor(node_count: Size, edges: [Edge]) -> List<Pivot> {
  var neighbors = List.filled(node_count, Map<Node, F64>())
  for edge in edges { join(edit neighbors, edge) }

  // The seed is fixed, so that a book always gives the same answer.
  var rng = random.new(8848), pivots = List<Pivot>()
  var queue = Heap.of(List.filled_by(node_count, node => (neighbors[node].size, node)), is_before)
  while queue.pop(is_before) is some((degree, node)) {
    // A node is queued again whenever its neighbors change, so this entry may be out of date.
    if node == datum or degree == 0 or degree != neighbors[node].size { continue }

    var spokes = replace(edit neighbors[node], Map()).map((neighbor, weight) => (neighbor, weight))
    spokes.sort_by(((_, weight)) => -weight)
    for edge in bypasses(spokes, edit rng) { join(edit neighbors, edge) }
    for (neighbor, _) in spokes {
      _ = neighbors[neighbor].swap_remove(node)
      queue.push((neighbors[neighbor].size, neighbor), is_before)
    }

    total = spokes.sum(((_, weight)) => weight)
    shares = spokes.map(((neighbor, weight)) => (neighbor, weight / total))
    pivots.push(Pivot { node, weight: total, shares })
  }

  pivots
}

fn is_before(a: (Size, Int), b: (Size, Int)) -> Bool { a < b }

fn join(edit neighbors: [Map<Node, F64>], edge: Edge) {
  neighbors[edge.from].get_or_insert(edge.to, 0.0) += edge.weight
  neighbors[edge.to].get_or_insert(edge.from, 0.0) += edge.weight
}

// The edges that take an eliminated node's place, given its own, heaviest first.
//
// Exact elimination would join every pair of its neighbors, which can fill a large network with
// edges. This joins each to just one heavier one, drawn so that the weights are right on average.
// With two neighbors, it's exact. See Gao, Kyng and Spielman, "Robust and Practical Solution of
// Laplacian Equations by Approximate Elimination".
fn bypasses(spokes: [(Node, F64)], edit rng: random.Rng) -> List<Edge> {
  var total = 0.0, running_totals = List<F64>(), edges = List<Edge>()
  for (_, weight) in spokes {
    total += weight
    running_totals.push(total)
  }

  for i in 1..spokes.size {
    (from, weight) = spokes[i]
    heavier = running_totals[i - 1]
    drawn = rng.float() * heavier
    (to, _) = spokes[running_totals[..i - 1].partition_point(sum => sum <= drawn)]
    edges.push(Edge { from, to, weight: weight * heavier / total })
  }

  edges
}
