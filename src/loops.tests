import graph
import ./fixtures { Measured, Place, measure_exactly, network_of, read_book }
import ./stretches

fn misses(measured: [Measured], known: Str = "") -> List<Int> {
  find(network_of(measured, known), 400).map(found => found.miss)
}

test "a loop's miss is the sum of its rises, whichever way each was measured" {
  expect misses([(:a, :b, 100), (:b, :c, 50)]).is_empty()
  expect misses([(:a, :b, 100), (:b, :c, 50), (:c, :a, -147)]) == [3]
  expect misses([(:a, :b, 100), (:c, :b, -50), (:c, :a, -147)]) == [3]
  expect misses([(:a, :b, 100), (:b, :a, -102)]) == [-2]
  expect misses([(:a, :a, 7)]) == [7]
}

test "a route between known heights is a loop" {
  expect misses([(:a, :b, 60_000), (:b, :c, 40_005)], "known a 10; known c 11") == [5]
}

test "a loop goes by the shortest earlier route" {
  network =
    network_of([(:a, :b, 0), (:b, :c, 0), (:c, :d, 0), (:d, :a, 0), (:d, :e, 0), (:e, :a, 0)])
  expect find(network, 400).map(found => found.steps.map(step => step.link))
    == [[0, 1, 2, 3], [3, 4, 5]]
}

test "a loop of 1 km may miss by the tolerance, and no more" {
  miss = each(-401, -400, 400, 401)
  found = find(network_of([(:a, :b, miss), (:b, :a, 0)]), 400)[0]
  expect found.length == 100_000 and found.closes() == (miss.abs() == 400)
}

test "a perfect survey's loops are unbroken and miss by nothing" (
  ground: [i16; 5],
  walks: List<(Place, Place)>,
) {
  network = network_of(measure_exactly(ground, walks))
  all = find(network, 0)
  for found in all {
    expect found.miss == 0
    for i, step in found.steps {
      next = found.steps[(i + 1) % found.steps.size]
      expect network.end_of(step) == network.end_of(next.reversed())
    }
  }

  // Euler's formula gives the number of independent loops.
  shape = graph.Graph.from_edges(
    network.names.size,
    network.links.map(link => (Int(link.from), Int(link.to))),
  ) else panic("links join nodes")
  expect independent_loops(network, 0).size
    == network.links.size - network.names.size + shape.connected_components().count
}

test "the check on each loop passes only a closed route that repeats no link" {
  triangle = network_of([(:a, :b, 0), (:b, :c, 0), (:a, :c, 0)])
  (ab, bc, ca) = (Step { link: 0 }, Step { link: 1 }, Step { link: 2, is_reversed: true })
  expect returns_to_its_start(triangle, [ab, bc, ca]) and repeats_no_link([ab, bc, ca])
  expect not returns_to_its_start(triangle, []) and not returns_to_its_start(triangle, [ab, bc])
  expect not returns_to_its_start(triangle, [ab, bc, ca.reversed()])
  expect not repeats_no_link([ab, ab.reversed()])
}

test "a stretch that's too long for the search to weigh still has its exact loop" {
  var text = "day 2026-10-12;"
  for i in 0..33_000 {
    text += "setup; back {2 * i} {if i == 0 { "A" } else { "~T" }} 0 655; fore {2 * i + 1} ~T 0 655;"
  }

  book = read_book("{text} setup; back 66000 ~T 0 0; fore 66001 A 0 0")
  network = Network.of(stretches.link(book.setups).stretches, [])
  expect find(network, 400).map(found => found.length) == [4_323_000_000]
}
