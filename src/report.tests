import ./adjustment { Weighting }
import ./fieldwork {
  CarefulSurvey, Known, Walk, book_of, height_given, plain_rise, simple_walk, walks_with,
}
import ./fixtures { Place, places_reached, read_book, usual }
import ./valleys { Valley }
import ./printout {
  brackets, corrects, printed, reasons_for, report_of, rows_of, section_of, units_of,
}

test "an empty book has empty sections" {
  expect report_of("")
    == "Heights\n  none\n\nStretches\n  none\n\nLoops\n  none\n\nRemeasure\n  none\n"
}

test "no height is made up without a known one" {
  expect report_of("setup; back 1 A 2 30; fore 2 B 1 30")
    .contains("B              -  unknown  no route to a known height\n")
}

test "a line that misses casts doubt on the known heights at its ends" {
  text = report_of("known A -1; known B 0.1; setup; back 1 A 2 500; fore 2 B 1 500")
  expect text.contains("A       -1.00000  doubtful  known height\n")
  expect text.contains("-100.00        4.00  MISSES  (datum) [known] A [1] B [known] (datum)\n")
  expect text.contains("if its rise were 96.00 to 104.00 mm higher\n")
  expect text.contains(
    "height of A\n    its loops would close if it were 96.00 to 104.00 mm higher\n"
  )
  expect text.contains(
    "height of B\n    its loops would close if it were 96.00 to 104.00 mm lower\n"
  )
}

test "misses with no single explanation say so" {
  text = report_of(
    "setup; back 1 A 1 9; fore 2 B 0 9; setup; back 3 A 2 9; fore 4 B 0 9; setup; back 5 A 3 9; fore 6 B 0 9"
  )
  expect text.count("no single error explains") == 3
}

test "a setup that can't be used is listed with the reason" {
  text = report_of("setup; back 1 A 2 30; setup; back 2 A 2 30; back 3 B 2 30; fore 4 C 1 30")
  expect text.contains("setup 1 on 2026-10-12 (not used)\n    it has no foresight\n")
  expect text.contains(
    "setup 2 on 2026-10-12 (not used)\n    its backsights name different markers\n"
  )
}

// The rise from one marker to another, over a stretch that has to join them.
fn rise_over(walks: [Walk], stretch_number: Str, from: Str, to: Str) -> Int {
  walk = walks[units_of(stretch_number) - 1]
  if walk.from.name == from and walk.to.name == to { return plain_rise(walk) }
  expect walk.from.name == to and walk.to.name == from
  -plain_rise(walk)
}

test "a printed rise is the sum of its setups' medians" (walks: List<Walk>, known: Known) {
  expect rows_of(printed(walks, known), "Stretches")
      .map(row => (row[2][..], row[3][..], units_of(row[6])))
    == walks.map(walk => (walk.from.name, walk.to.name, plain_rise(walk)))
}

test "a printed height is a known one plus the rises along its sources" (
  walks: List<Walk>,
  known: Known,
) {
  rows = rows_of(printed(walks, known), "Heights")
  for place in Place.all {
    is_named =
      known[Int(place)] is not none or walks.any(walk => walk.from == place or walk.to == place)
    expect rows.count(row => row[0] == place.name) == Int(is_named)
  }

  for row in rows {
    if row[2] != "unknown" {
      expect units_of(row[1]) == follow_sources(rows, row[0], walks, known, rows.size)
    }
  }

  // A marker lacks a height only if nothing leads there.
  unknown = rows.filter(row => row[2] == "unknown").map(row => row[0])
  expect Place.all.all(place => known[Int(place)] is none or not unknown.has(place.name))
  expect walks.all(walk => unknown.has(walk.from.name) == unknown.has(walk.to.name))
}

fn follow_sources(
  rows: [List<Text>],
  name: Str,
  walks: [Walk],
  known: Known,
  steps_left: Int,
) -> Int {
  expect steps_left > 0
  row = rows.first_where(row => row[0] == name) else panic("a source has a row")
  match row[3..] {
    ["known", "height"] => height_given(known, name)
    ["stretch", number, "from", base] => follow_sources(rows, base, walks, known, steps_left - 1)
      + rise_over(walks, number, base, name)
    else => panic("a source has a height")
  }
}

test "a printed miss is the sum around its printed route" (walks: List<Walk>, known: Known) {
  for row in rows_of(printed(walks, known), "Loops") {
    route = row[5..]
    expect route.size >= 3 and route[0] == route[route.size - 1]
    var miss = 0
    for i in 1..route.size by 2 {
      miss += match (route[i - 1][..], route[i].trim_chars(brackets), route[i + 1][..]) {
        ("(datum)", "known", to) => height_given(known, to)
        (from, "known", "(datum)") => -height_given(known, from)
        (from, number, to) => rise_over(walks, number, from, to)
      }
    }

    expect units_of(row[2]) == miss
    expect row[4] == if miss.abs() <= units_of(row[3]) { "closes" } else { "MISSES" }
  }
}

test "Remeasure lists just what isn't trusted, however much that is" (
  walks: List<Walk>,
  known: Known,
) {
  found = Survey.of(book_of(walks, known), usual)
  report = render(found)
  for i, link in found.network.links {
    heading = if link.source is :known(given) {
      "the known height of {given.name}"
    } else {
      "stretch {i + 1},"
    }

    expect reasons_for(report, heading).is_empty() == (found.findings[i].trust() is :checked)
  }

  expect found.needs_remeasuring() == not report.ends_with("Remeasure\n  none\n")
}

test "groups with no known height come after the other entries, which they keep" {
  sightings = [
    "back 1 C 1.5 20; fore 2 D 0.5 20",
    "back 3 A 2.25 30; fore 4 B 0.25 30",
    "back 5 F 1 25; fore 6 E 1.75 25",
    "back 7 D 0.5 20; fore 8 C 1.5 20",
    "back 9 B 0.3 30; fore 10 A 2.3 30",
    "back 11 B 1 10",
  ]
  expect report_of("known A 100; known FAR 250; setup; {sightings.join("; setup; ")}") == """
    Heights
      marker   height m  status   source
      C               -  unknown  no route to a known height
      D               -  unknown  no route to a known height
      A       100.00000  given    known height
      B       102.00000  checked  stretch 2 from A
      F               -  unknown  no route to a known height
      E               -  unknown  no route to a known height
      FAR     250.00000  given    known height

    Stretches
      stretch  day         from  to  setups  length m    rise m
      1        2026-10-12  C     D   1          40.00  +1.00000
      2        2026-10-12  A     B   2          60.00  +2.00000
      3        2026-10-12  F     E   3          50.00  -0.75000
      4        2026-10-12  D     C   4          40.00  -1.00000
      5        2026-10-12  B     A   5          60.00  -2.00000

    Loops
      loop  length m  miss mm  allowed mm  result  route [stretch]
      1        80.00     0.00        1.13  closes  C [1] D [4] C
      2       120.00     0.00        1.38  closes  A [2] B [5] A

    Remeasure
      stretch 3, F to E on 2026-10-12
        no loop checks it
      setup 6 on 2026-10-12 (not used)
        it has no foresight
      stretch 1 and those joined to it
        no route to a known height
      stretch 3 and those joined to it
        no route to a known height

    """
}

// The lowest number in each group of stretches that leads to no known height.
fn unanchored_numbers(ends: [(Place, Place)], known: Known) -> List<Int> {
  if known.all(height => height is none) { return [] }
  List.filled_by(ends.size, i => i + 1).filter(number => {
    joined = places_reached([ends[number - 1].0], ends)
    joined.all(place => known[Int(place)] is none)
      and not ends[..number - 1].any(((from, _)) => joined.has(from))
  })
}

fn expect_unanchored_listed(walks: [Walk], known: Known) {
  report = printed(walks, known)
  numbers = unanchored_numbers(walks.map(walk => (walk.from, walk.to)), known)
  entries = numbers.map(number => {
    "  stretch {number} and those joined to it\n    no route to a known height\n"
  })

  expect report.ends_with(entries.join(""))
  expect report.count("joined to it") == entries.size
  if known.any(height => height is not none) and report.ends_with("Remeasure\n  none\n") {
    expect rows_of(report, "Heights").all(row => row[1] != "-")
  }
}

test "Remeasure ends with each group of stretches that leads to no known height" (
  walks: List<Walk>,
  known: Known,
) {
  expect_unanchored_listed(walks, known)
}

test "so it does when every loop closes, and at most one height is known" (
  ends: List<(Place, Place)>,
  benchmark: Place?,
) {
  var known: Known = [none; 5]
  if benchmark is some(place) { known[Int(place)] = 0 }
  out = ends.map(((from, to)) => simple_walk(from, to, 0))
  expect_unanchored_listed(out + out.map(walk => walk.reversed()), known)
}

test "a short line that misses is found, in whatever order the heights are given" {
  // A to B is 40 m long and 2 mm wrong. A to C is over 1 km, which allows that much.
  known = each("known A 0; known B 0; known C 0", "known A 0; known C 0; known B 0")
  text = report_of(
    "{known}; setup; back 1 A 0.002 10; fore 2 ~T 0 10; setup; back 3 ~T 0 10; fore 4 B 0 10; setup; back 5 B 0 500; fore 6 C 0 500"
  )
  expect text.contains("0.80  MISSES")
  expect corrects(reasons_for(text, "stretch 1,"), 200)
}

test "a loop that misses is found, though a longer one around it was leveled first" {
  // Four cells in a row. The last is 6 mm wrong, where it allows 4.47 mm and the rim 6.63 mm.
  var text = ""
  for i, word in "AB BC CD DE EF FG GH HI IJ JK KA BJ CI DH".words().list() {
    text += "setup; back {2 * i} {word[..1]} {if word == "EF" { "0.006" } else { "0" }} 125;"
    text += "fore {2 * i + 1} {word[1..]} 0 125;"
  }

  expect corrects(reasons_for(report_of(text), "stretch 5,"), 600)
}

// The markers at the ends of a stretch or a known height, and its length in centimeters.
data Span { from: Text, to: Text, length: Int }

// They're in the order of the survey's links.
fn spans_of(walks: [Walk], known: Known) -> List<Span> {
  walks.map(walk => Span {
    from: walk.from.name,
    to: walk.to.name,
    length: walk.stations.sum(station => 2 * Int(station.distance)),
  })
    + Place.all
      .filter(place => known[Int(place)] is not none)
      .map(place => Span { from: place.name, to: "(datum)", length: 0 })
}

// The length of the shortest of all the loops that could be drawn through one span.
fn shortest_loop_through(spans: [Span], chosen: Int) -> Int? {
  var least = Map<Text, Int>()
  least[spans[chosen].from] = spans[chosen].length
  for _ in Place.all {
    for index, span in spans {
      if index == chosen { continue }
      for (here, there) in [(span.from, span.to), (span.to, span.from)] {
        length = (least.get(here) else continue) + span.length
        if length < (least.get(there) else Int.max_value()) { least[there] = length }
      }
    }
  }

  least.get(spans[chosen].to)
}

test "each stretch and known height is listed on the shortest loop that it could be on" (
  walks: List<Walk>,
  known: Known,
) {
  found = Survey.of(book_of(walks, known), usual)
  spans = spans_of(walks, known)
  for link in 0..spans.size {
    through = found.loops.filter(circuit => circuit.steps.any(step => step.link == link))
    expect through.map(circuit => circuit.length).min() == shortest_loop_through(spans, link)
  }

  // None is listed twice.
  expect Set.of(found.loops.map(circuit => circuit.steps.map(step => step.link).sorted())).size
    == found.loops.size
}

test "the least error that any loop at all could show is printed under Remeasure" (
  plan: List<(Place, Place, u16)>,
  is_known: [Bool; 5],
) {
  var known: Known = [none; 5]
  for i, is_given in is_known {
    known[i] = if is_given { i32(0) } else { none }
  }

  level = plan.map(((from, to, distance)) => simple_walk(from, to, 0, distance: distance))
  for bad in 0..level.size {
    centimeters = shortest_loop_through(spans_of(level, known), bad) else continue
    error = (400 * 400 * centimeters / 100_000).isqrt() + 1
    var walks = copy level
    walks[bad].stations[0].back[0] = i32(error)
    expect corrects(reasons_for(printed(walks, known), "stretch {bad + 1},"), error)
  }
}

test "reversing stretches changes neither what's in doubt nor which lines are listed" (
  valley: Valley,
  is_turned: [Bool; 8],
) {
  before = report_of(valley.text())
  after = report_of(valley.text(is_turned))
  expect without_directions(after) == without_directions(before)
}

// The Remeasure list, less each stretch's ends and whether its rise is too high or too low.
fn without_directions(report: Str) -> List<Text> {
  section_of(report, "Remeasure").lines().map(line => {
    if line.contains(" on 2026") { copy line.cut(',').0 } else { line.replace("higher", "lower") }
  })
}

fn printed_adjustment(walks: [Walk], known: Known, weighting: Weighting) -> Text {
  found = Survey.of(book_of(walks, known), usual)
  render_adjusted(found, Adjustment.of(found.network, found.trusts(), weighting))
}

test "a known height alone is held, and the other sections are empty" {
  expect printed_adjustment([], [-5, none, none, none, none], :by_length)
    == "Adjusted heights\n  marker  height m  status\n  a       -0.00005  held\n\n"
      + "Corrections\n  none\n\nFit\n  none\n\nRemeasure\n  none\n"
}

test "an adjustment goes by the printed report, and its corrected rises join its printed heights" (
  work: CarefulSurvey,
  blunder: (u8, i16)?,
  weighting: Weighting,
) {
  (walks, known) = (walks_with(work, blunder), work.known())
  report = printed(walks, known)
  adjusted = printed_adjustment(walks, known, weighting)
  expect section_of(adjusted, "Remeasure") == section_of(report, "Remeasure")

  markers = rows_of(adjusted, "Adjusted heights")
  expect markers.map(row => row[0]) == rows_of(report, "Heights").map(row => row[0])
  var heights = Map<Text, Int>()
  for row in markers {
    expect (row[1] == "-") == (row[2] == "unknown")
    if row[1] != "-" { heights[row[0]] = units_of(row[1]) }

    is_known = Place.all.any(place => place.name == row[0] and known[Int(place)] is not none)
    is_listed = not reasons_for(report, "the known height of {row[0]}").is_empty()
    expect (row[2] == "held") == (is_known and not is_listed)
    if row[2] == "held" { expect units_of(row[1]) == height_given(known, row[0]) }
  }

  if known.any(height => height is not none) and report.ends_with("Remeasure\n  none\n") {
    expect heights.size == markers.size
  }

  corrections = rows_of(adjusted, "Corrections")
  expect corrections.size == walks.size
  for i, row in corrections {
    expect row[..3] == ["{i + 1}", walks[i].from.name, walks[i].to.name]
    expect units_of(row[3]) == plain_rise(walks[i])
    if heights.get(row[1]) is some(start) and heights.get(row[2]) is some(end) {
      expect start + units_of(row[3]) + units_of(row[4]) == end
      is_good = reasons_for(report, "stretch {i + 1},").all(reason => reason == "no loop checks it")
      expect row[5..].join(" ") == if is_good { "used" } else { "left out" }
    } else {
      expect row[4..] == ["-", "left", "out"]
    }
  }
}

test "walking any of a book's stretches the other way changes no printed height, nor the fit" (
  work: CarefulSurvey,
  blunder: (u8, i16)?,
  is_turned: [Bool; 16],
  weighting: Weighting,
) {
  walks = walks_with(work, blunder)
  turned =
    List.filled_by(walks.size, i => if is_turned[i % 16] { walks[i].reversed() } else { walks[i] })
  before = printed_adjustment(walks, work.known(), weighting)
  after = printed_adjustment(turned, work.known(), weighting)
  expect rows_of(after, "Adjusted heights").sorted() == rows_of(before, "Adjusted heights").sorted()
  expect section_of(after, "Fit") == section_of(before, "Fit")
}

test "the CSV has just the printed markers, heights and statuses, in their order" (
  work: CarefulSurvey,
  blunder: (u8, i16)?,
  weighting: Weighting,
) {
  book = book_of(walks_with(work, blunder), work.known())
  found = Survey.of(book, usual)
  adjusted = Adjustment.of(found.network, found.trusts(), weighting)
  var expected = "marker,height_m,status\n"
  for row in rows_of(render_adjusted(found, adjusted), "Adjusted heights") {
    height = if row[2] == "unknown" { "" } else { row[1] }
    expected += "{row[0]},{height},{row[2]}\n"
  }

  expect render_csv(found.network, adjusted) == expected
}
