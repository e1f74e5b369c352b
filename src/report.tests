import ./fieldwork { Known, Walk, height_given, plain_rise }
import ./fixtures { Place }
import ./printout { brackets, printed, report_of, rows_of, units_of }

test "an empty book has empty sections" {
  expect report_of("")
    == "Heights\n  none\n\nStretches\n  none\n\nLoops\n  none\n\nRemeasure\n  none\n"
}

test "no height is made up without a known one" {
  expect report_of("setup; back 1 A 2 30; fore 2 B 1 30")
    .contains("B              -  unknown  no route to a known height\n")
}

// The rise from one marker to another, over a stretch that has to join them.
fn rise_over(walks: [Walk], stretch_number: Str, from: Str, to: Str) -> Int {
  walk = walks[units_of(stretch_number) - 1]
  if walk.from.name == from and walk.to.name == to { return plain_rise(walk) }
  expect walk.from.name == to and walk.to.name == from
  -plain_rise(walk)
}

test "a printed rise is the sum of its setups' medians" (walks: List<Walk>, known: Known) {
  expect rows_of(printed(walks, known), "Stretches")
      .map(row => (row[2][..], row[3][..], units_of(row[6])))
    == walks.map(walk => (walk.from.name, walk.to.name, plain_rise(walk)))
}

fn follow_sources(
  rows: [List<Text>],
  name: Str,
  walks: [Walk],
  known: Known,
  steps_left: Int,
) -> Int {
  expect steps_left > 0
  row = rows.first_where(row => row[0] == name) else panic("a source has a row")
  match row[3..] {
    ["known", "height"] => height_given(known, name)
    ["stretch", number, "from", base] => follow_sources(rows, base, walks, known, steps_left - 1)
      + rise_over(walks, number, base, name)
    else => panic("a source has a height")
  }
}

test "a printed height is a known one plus the rises along its sources" (
  walks: List<Walk>,
  known: Known,
) {
  rows = rows_of(printed(walks, known), "Heights")
  for place in Place.all {
    is_named =
      known[Int(place)] is not none or walks.any(walk => walk.from == place or walk.to == place)
    expect rows.count(row => row[0] == place.name) == Int(is_named)
  }

  for row in rows {
    if row[2] != "unknown" {
      expect units_of(row[1]) == follow_sources(rows, row[0], walks, known, rows.size)
    }
  }

  // A marker lacks a height only if nothing leads there.
  unknown = rows.filter(row => row[2] == "unknown").map(row => row[0])
  expect Place.all.all(place => known[Int(place)] is none or not unknown.has(place.name))
  expect walks.all(walk => unknown.has(walk.from.name) == unknown.has(walk.to.name))
}

test "a printed miss is the sum around its printed route" (walks: List<Walk>, known: Known) {
  for row in rows_of(printed(walks, known), "Loops") {
    route = row[5..]
    expect route.size >= 3 and route[0] == route[route.size - 1]
    var miss = 0
    for i in 1..route.size by 2 {
      miss += match (route[i - 1][..], route[i].trim_chars(brackets), route[i + 1][..]) {
        ("(datum)", "known", to) => height_given(known, to)
        (from, "known", "(datum)") => -height_given(known, from)
        (from, number, to) => rise_over(walks, number, from, to)
      }
    }

    expect units_of(row[2]) == miss
    expect row[4] == if miss.abs() <= units_of(row[3]) { "closes" } else { "MISSES" }
  }
}
