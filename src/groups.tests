import ./fieldwork { Known, Walk, simple_walk }
import ./fixtures { Place, places_reached }
import ./printout { printed, report_of, rows_of }

test "groups with no known height come after the other entries, which they keep" {
  sightings = [
    "back 1 C 1.5 20; fore 2 D 0.5 20",
    "back 3 A 2.25 30; fore 4 B 0.25 30",
    "back 5 F 1 25; fore 6 E 1.75 25",
    "back 7 D 0.5 20; fore 8 C 1.5 20",
    "back 9 B 0.3 30; fore 10 A 2.3 30",
    "back 11 B 1 10",
  ]
  expect report_of("known A 100; known FAR 250; setup; {sightings.join("; setup; ")}") == """
    Heights
      marker   height m  status   source
      C               -  unknown  no route to a known height
      D               -  unknown  no route to a known height
      A       100.00000  given    known height
      B       102.00000  checked  stretch 2 from A
      F               -  unknown  no route to a known height
      E               -  unknown  no route to a known height
      FAR     250.00000  given    known height

    Stretches
      stretch  day         from  to  setups  length m    rise m
      1        2026-10-12  C     D   1          40.00  +1.00000
      2        2026-10-12  A     B   2          60.00  +2.00000
      3        2026-10-12  F     E   3          50.00  -0.75000
      4        2026-10-12  D     C   4          40.00  -1.00000
      5        2026-10-12  B     A   5          60.00  -2.00000

    Loops
      loop  length m  miss mm  allowed mm  result  route [stretch]
      1        80.00     0.00        1.13  closes  C [1] D [4] C
      2       120.00     0.00        1.38  closes  A [2] B [5] A

    Remeasure
      stretch 3, F to E on 2026-10-12
        no loop checks it
      setup 6 on 2026-10-12 (not used)
        it has no foresight
      stretch 1 and those joined to it
        no route to a known height
      stretch 3 and those joined to it
        no route to a known height

    """
}

// The lowest number in each group of stretches that leads to no known height.
fn plain_group_numbers(ends: [(Place, Place)], known: Known) -> List<Int> {
  if known.all(height => height is none) { return [] }
  List.filled_by(ends.size, i => i + 1).filter(number => {
    joined = places_reached([ends[number - 1].0], ends)
    joined.all(place => known[Int(place)] is none)
      and not ends[..number - 1].any(((from, _)) => joined.has(from))
  })
}

fn expect_groups_listed(walks: [Walk], known: Known) {
  report = printed(walks, known)
  numbers = plain_group_numbers(walks.map(walk => (walk.from, walk.to)), known)
  entries = numbers.map(number => {
    "  stretch {number} and those joined to it\n    no route to a known height\n"
  })

  expect report.ends_with(entries.join(""))
  expect report.count("joined to it") == entries.size
  if known.any(height => height is not none) and report.ends_with("Remeasure\n  none\n") {
    expect rows_of(report, "Heights").all(row => row[1] != "-")
  }
}

test "Remeasure ends with each group of stretches that leads to no known height" (
  walks: List<Walk>,
  known: Known,
) {
  expect_groups_listed(walks, known)
}

test "each group that leads to no known height is listed, even when every loop closes" (
  ends: List<(Place, Place)>,
  benchmark: Place?,
) {
  var known: Known = [none; 5]
  if benchmark is some(place) { known[Int(place)] = 0 }
  out = ends.map(((from, to)) => simple_walk(from, to, 0))
  expect_groups_listed(out + out.map(walk => walk.reversed()), known)
}
