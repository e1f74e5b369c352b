import ./exact { Equation, best_fit }
import ./fixtures { Place }

fn observed(from: Node, to: Node, rise: Int, variance: Variance = 1) -> Observation {
  Observation { from, to, rise, variance }
}

test "a loop's miss is shared in proportion to the variances" {
  expect solve(3, [observed(0, 1, 100, 1), observed(1, 2, 100, 2), observed(2, 0, -260, 3)])
    == [0, 110, 230]
}

test "a node with no route to the datum has no height" {
  expect solve(5, [observed(1, 2, 5), observed(2, 1, 9), observed(3, 0, 7), observed(3, 3, 1)])
    == [0, none, none, -7, none]
}

test "a height that's exactly halfway goes up, and so do those beyond it" {
  rise = each(-7, -1, 0, 6)
  variance = each(1, 3, 7, 4900)
  runs = [observed(0, 1, rise, variance), observed(0, 1, rise + 1, variance)]
  expect solve(4, runs + [observed(1, 2, 10, 11), observed(3, 2, 20, 13)])
    == [0, rise + 1, rise + 11, rise - 9]
}

// As great as a million setups could make them.
type Rise = Int where -(1 << 52) <= it <= 1 << 52
type Length = Int where 1 <= it <= 1 << 37

// Node 0 is place a, and each of the others has an observation from an earlier one.
fn expect_exact(first: [(u8, Int, Variance)], others: [(Place, Place, Int, Variance)]) {
  var observations =
    others.map(((from, to, rise, variance)) => observed(Int(from), Int(to), rise, variance))
  for i, (earlier, rise, variance) in first {
    observations.push(observed(earlier % (i + 1), i + 1, rise, variance))
  }

  exact = best_fit(4, observations.map(each => Equation {
    from: Size.of(each.from - 1),
    to: Size.of(each.to - 1),
    rise: each.rise,
    variance: each.variance,
  }))

  heights = solve(5, observations)
  for i, fraction in exact {
    expect heights[i + 1] is some(height) and fraction.rounds_to(height)
  }
}

test "heights are the exact ones, rounded, however great the rises and unequal the weights" (
  first: [(u8, Rise, Length); 4],
  others: List<(Place, Place, Rise, Length)>,
) {
  expect_exact(
    first.map(((earlier, rise, length)) => (earlier, Int(rise), Variance(length))),
    others.map(((from, to, rise, length)) => (from, to, Int(rise), Variance(length))),
  )
}

test "heights are the exact ones, rounded, when the first guess is too far off to bound" {
  expect_exact(
    [(0, 0, 1), (0, 0, 61_191), (0, 0, 1), (0, 0, 2)],
    [(:e, :c, 602_903_733_227_969, 1)],
  )
}

test "heights are the exact ones, rounded, when many are halfway" (
  first: [(u8, i8); 4],
  others: List<(Place, Place, i8)>,
) {
  expect_exact(
    first.map(((earlier, rise)) => (earlier, Int(rise), Variance(3))),
    others.map(((from, to, rise)) => (from, to, Int(rise), Variance(3))),
  )
}

test "the bound on the error is never too small" (
  ground: [i8; 4],
  errors: [i8; 4],
  spans: List<(Place, Place, u8)>,
) {
  truth = [0] + ground.map(height => Int(height))
  chain = List.filled_by(4, i => (Place.all[i], Place.all[i + 1], u8(200)))
  observations = (spans + chain).map(((from, to, length)) => {
    observed(Int(from), Int(to), truth[Int(to)] - truth[Int(from)], 1 + Int(length))
  })

  heights = [i128(0)] + List.filled_by(4, i => i128(truth[i + 1] + errors[i]) * one)
  bound = error_bound(loads_on(heights, observations), observations, spanning_tree(5, observations))
    else panic("the errors are small")
  expect errors.all(error => i128(error).abs() * one <= bound)
}
