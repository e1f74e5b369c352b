import ./fixtures { Place, measure_exactly, network_of, places_reached }
import ./units { HeightMeters }

// A triangle that misses by 20, a spur from it, and a known height.
fn outline(trusts: [Trust]) -> Text {
  triangle = network_of([(:a, :b, 100), (:b, :c, 50), (:c, :a, -130), (:d, :b, 1)], "known a 1")
  carry(triangle, trusts)
    .map((node, height) => "{triangle.names[node]} {height.units} {height.trust.name}")
    .sorted()
    .join(", ")
}

test "a height comes by the shortest route" {
  expect outline([:checked, :checked, :checked, :unchecked, :checked])
    == "a 100000 checked, b 100100 checked, c 100130 checked, d 100099 unchecked"
}

test "a route goes around a doubtful stretch" {
  expect outline([:doubtful, :checked, :checked, :unchecked, :checked])
    == "a 100000 checked, b 100080 checked, c 100130 checked, d 100079 unchecked"
}

test "doubt that can't be avoided passes to every height beyond it" {
  expect outline([:doubtful, :doubtful, :checked, :checked, :checked])
    == "a 100000 checked, b 100100 doubtful, c 100130 checked, d 100099 doubtful"
}

test "a perfect survey gives true heights, for just the markers that it reaches" (
  ground: [i16; 5],
  walks: List<((Place, Place), Trust)>,
) {
  survey = network_of(
    measure_exactly(ground, walks.map(walk => walk.0)),
    "known a {HeightMeters.units(ground[0])}",
  )
  heights = carry(survey, walks.map(walk => walk.1) + [:checked])
  reached = places_reached([:a], walks.map(walk => walk.0))
  expect heights.map((node, height) => "{survey.names[node]} {height.units}").sorted()
    == reached.map(place => "{place.name} {ground[Int(place)]}").sorted()
}
