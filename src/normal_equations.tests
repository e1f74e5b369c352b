// Works out by hand the loads that give the shifts, and expects to get the shifts back.
fn expect_solved(edges: [Edge], shifts: [F64]) {
  loads = List.filled_by(shifts.size, node => edges.sum(edge => {
    force = edge.weight * (shifts[edge.to] - shifts[edge.from])
    if edge.to == node { force } else if edge.from == node { -force } else { 0.0 }
  }))

  for node, shift in Equations.of(shifts.size, edges).solve(loads) {
    expect (shift - shifts[node]).abs() < 0.001
  }
}

test "springs in a row each stretch by the load over their weight" {
  edges = [Edge { from: 0, to: 1, weight: 2.0 }, Edge { from: 2, to: 1, weight: 0.25 }]
  expect Equations.of(3, edges).solve([0.0, 0.0, 1.0]).map(shift => shift.to_fixed(9))
    == ["0.000000000", "0.500000000", "4.500000000"]
}

test "the datum doesn't move, and nor does a node with no edges" {
  equations = Equations.of(3, [Edge { from: 0, to: 1, weight: 1.0 }])
  expect equations.solve([5.0, 0.0, 7.0]) == [0.0, 0.0, 0.0]
  expect equations.solve([5.0, 2.0, 7.0]) == [0.0, 2.0, 0.0]
}

// A node, with its shift and its edges to earlier ones. An edge's end is taken modulo their number.
data Joint { shift: i8, first: (u8, u16), others: List<(u8, u16)> }

test "the shifts of any network are found from its loads" (joints: List<Joint>) {
  var edges = List<Edge>()
  for index, joint in joints {
    for (earlier, length) in [joint.first] + joint.others {
      edges.push(Edge {
        from: index + 1,
        to: earlier % (index + 1),
        weight: 1.0 / F64(1 + Int(length)),
      })
    }
  }

  expect_solved(edges, [0.0] + joints.map(joint => F64(joint.shift)))
}

test "the shifts are found in a network in which every pair is joined" {
  var edges = List<Edge>()
  for from in 0..30 {
    for to in 0..from {
      edges.push(Edge { from, to, weight: 10.0.powi(-(from * to % 5)) })
    }
  }

  expect_solved(edges, List.filled_by(30, node => F64(node * node % 17)))
}
