import ./adjustment { Weighting }
import ./fieldwork { CarefulSurvey, Known, Walk, book_of, height_given, plain_rise, walks_with }
import ./fixtures { Place, usual }
import ./valleys { Valley }
import ./printout { brackets, printed, reasons_for, report_of, rows_of, section_of, units_of }

test "an empty book has empty sections" {
  expect report_of("")
    == "Heights\n  none\n\nStretches\n  none\n\nLoops\n  none\n\nRemeasure\n  none\n"
}

test "no height is made up without a known one" {
  expect report_of("setup; back 1 A 2 30; fore 2 B 1 30")
    .contains("B              -  unknown  no route to a known height\n")
}

// The rise from one marker to another, over a stretch that has to join them.
fn rise_over(walks: [Walk], stretch_number: Str, from: Str, to: Str) -> Int {
  walk = walks[units_of(stretch_number) - 1]
  if walk.from.name == from and walk.to.name == to { return plain_rise(walk) }
  expect walk.from.name == to and walk.to.name == from
  -plain_rise(walk)
}

test "a printed rise is the sum of its setups' medians" (walks: List<Walk>, known: Known) {
  expect rows_of(printed(walks, known), "Stretches")
      .map(row => (row[2][..], row[3][..], units_of(row[6])))
    == walks.map(walk => (walk.from.name, walk.to.name, plain_rise(walk)))
}

test "a printed height is a known one plus the rises along its sources" (
  walks: List<Walk>,
  known: Known,
) {
  rows = rows_of(printed(walks, known), "Heights")
  for place in Place.all {
    is_named =
      known[Int(place)] is not none or walks.any(walk => walk.from == place or walk.to == place)
    expect rows.count(row => row[0] == place.name) == Int(is_named)
  }

  for row in rows {
    if row[2] != "unknown" {
      expect units_of(row[1]) == follow_sources(rows, row[0], walks, known, rows.size)
    }
  }

  // A marker lacks a height only if nothing leads there.
  unknown = rows.filter(row => row[2] == "unknown").map(row => row[0])
  expect Place.all.all(place => known[Int(place)] is none or not unknown.has(place.name))
  expect walks.all(walk => unknown.has(walk.from.name) == unknown.has(walk.to.name))
}

fn follow_sources(
  rows: [List<Text>],
  name: Str,
  walks: [Walk],
  known: Known,
  steps_left: Int,
) -> Int {
  expect steps_left > 0
  row = rows.first_where(row => row[0] == name) else panic("a source has a row")
  match row[3..] {
    ["known", "height"] => height_given(known, name)
    ["stretch", number, "from", base] => follow_sources(rows, base, walks, known, steps_left - 1)
      + rise_over(walks, number, base, name)
    else => panic("a source has a height")
  }
}

test "a printed miss is the sum around its printed route" (walks: List<Walk>, known: Known) {
  for row in rows_of(printed(walks, known), "Loops") {
    route = row[5..]
    expect route.size >= 3 and route[0] == route[route.size - 1]
    var miss = 0
    for i in 1..route.size by 2 {
      miss += match (route[i - 1][..], route[i].trim_chars(brackets), route[i + 1][..]) {
        ("(datum)", "known", to) => height_given(known, to)
        (from, "known", "(datum)") => -height_given(known, from)
        (from, number, to) => rise_over(walks, number, from, to)
      }
    }

    expect units_of(row[2]) == miss
    expect row[4] == if miss.abs() <= units_of(row[3]) { "closes" } else { "MISSES" }
  }
}

test "reversing stretches changes neither what's in doubt nor which lines are listed" (
  valley: Valley,
  is_turned: [Bool; 8],
) {
  before = report_of(valley.text())
  after = report_of(valley.text(is_turned))
  expect without_directions(after) == without_directions(before)
}

// The Remeasure list, less each stretch's ends and whether its rise is too high or too low.
fn without_directions(report: Str) -> List<Text> {
  section_of(report, "Remeasure").lines().map(line => {
    if line.contains(" on 2026") { copy line.cut(',').0 } else { line.replace("higher", "lower") }
  })
}

fn printed_adjustment(walks: [Walk], known: Known, weighting: Weighting) -> Text {
  found = Survey.of(book_of(walks, known), usual)
  render_adjusted(found, Adjustment.of(found.network, found.trusts(), weighting))
}

test "a known height alone is held, and the other sections are empty" {
  expect printed_adjustment([], [-5, none, none, none, none], :by_length)
    == "Adjusted heights\n  marker  height m  status\n  a       -0.00005  held\n\n"
      + "Corrections\n  none\n\nFit\n  none\n\nRemeasure\n  none\n"
}

test "an adjustment goes by the printed report, and its corrected rises join its printed heights" (
  work: CarefulSurvey,
  blunder: (u8, i16)?,
  weighting: Weighting,
) {
  (walks, known) = (walks_with(work, blunder), work.known())
  report = printed(walks, known)
  adjusted = printed_adjustment(walks, known, weighting)
  expect section_of(adjusted, "Remeasure") == section_of(report, "Remeasure")

  markers = rows_of(adjusted, "Adjusted heights")
  expect markers.map(row => row[0]) == rows_of(report, "Heights").map(row => row[0])
  var heights = Map<Text, Int>()
  for row in markers {
    expect (row[1] == "-") == (row[2] == "unknown")
    if row[1] != "-" { heights[row[0]] = units_of(row[1]) }

    is_known = Place.all.any(place => place.name == row[0] and known[Int(place)] is not none)
    is_listed = not reasons_for(report, "the known height of {row[0]}").is_empty()
    expect (row[2] == "held") == (is_known and not is_listed)
    if row[2] == "held" { expect units_of(row[1]) == height_given(known, row[0]) }
  }

  if known.any(height => height is not none) and report.ends_with("Remeasure\n  none\n") {
    expect heights.size == markers.size
  }

  corrections = rows_of(adjusted, "Corrections")
  expect corrections.size == walks.size
  for i, row in corrections {
    expect row[..3] == ["{i + 1}", walks[i].from.name, walks[i].to.name]
    expect units_of(row[3]) == plain_rise(walks[i])
    if heights.get(row[1]) is some(start) and heights.get(row[2]) is some(end) {
      expect start + units_of(row[3]) + units_of(row[4]) == end
      is_good = reasons_for(report, "stretch {i + 1},").all(reason => reason == "no loop checks it")
      expect row[5..].join(" ") == if is_good { "used" } else { "left out" }
    } else {
      expect row[4..] == ["-", "left", "out"]
    }
  }
}

test "walking any of a book's stretches the other way changes no printed height, nor the fit" (
  work: CarefulSurvey,
  blunder: (u8, i16)?,
  is_turned: [Bool; 16],
  weighting: Weighting,
) {
  walks = walks_with(work, blunder)
  turned =
    List.filled_by(walks.size, i => if is_turned[i % 16] { walks[i].reversed() } else { walks[i] })
  before = printed_adjustment(walks, work.known(), weighting)
  after = printed_adjustment(turned, work.known(), weighting)
  expect rows_of(after, "Adjusted heights").sorted() == rows_of(before, "Adjusted heights").sorted()
  expect section_of(after, "Fit") == section_of(before, "Fit")
}

test "the CSV has just the printed markers, heights and statuses, in their order" (
  work: CarefulSurvey,
  blunder: (u8, i16)?,
  weighting: Weighting,
) {
  book = book_of(walks_with(work, blunder), work.known())
  found = Survey.of(book, usual)
  adjusted = Adjustment.of(found.network, found.trusts(), weighting)
  var expected = "marker,height_m,status\n"
  for row in rows_of(render_adjusted(found, adjusted), "Adjusted heights") {
    height = if row[2] == "unknown" { "" } else { row[1] }
    expected += "{row[0]},{height},{row[2]}\n"
  }

  expect render_csv(found.network, adjusted) == expected
}
