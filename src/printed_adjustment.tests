// The tables that `adjust` prints, read back and compared with the book and its report.
import ./adjustment { Weighting }
import ./fieldwork { CarefulSurvey, height_given, plain_rise, walks_with }
import ./fixtures { Place }
import ./printout { printed, printed_adjustment, reasons_for, rows_of, section_of, units_of }

test "a known height alone is held, and the other sections are empty" {
  expect printed_adjustment([], [-5, none, none, none, none], :by_length)
    == "Adjusted heights\n  marker  height m  status\n  a       -0.00005  held\n\n"
      + "Corrections\n  none\n\nFit\n  none\n\nRemeasure\n  none\n"
}

test "an adjustment goes by the printed report, and its corrected rises join its printed heights" (
  work: CarefulSurvey,
  blunder: (u8, i16)?,
  weighting: Weighting,
) {
  (walks, known) = (walks_with(work, blunder), work.known())
  report = printed(walks, known)
  adjusted = printed_adjustment(walks, known, weighting)
  expect section_of(adjusted, "Remeasure") == section_of(report, "Remeasure")

  markers = rows_of(adjusted, "Adjusted heights")
  expect markers.map(row => row[0]) == rows_of(report, "Heights").map(row => row[0])
  var heights = Map<Text, Int>()
  for row in markers {
    expect (row[1] == "-") == (row[2] == "unknown")
    if row[1] != "-" { heights[row[0]] = units_of(row[1]) }

    is_known = Place.all.any(place => place.name == row[0] and known[Int(place)] is not none)
    is_listed = not reasons_for(report, "the known height of {row[0]}").is_empty()
    expect (row[2] == "held") == (is_known and not is_listed)
    if row[2] == "held" { expect units_of(row[1]) == height_given(known, row[0]) }
  }

  if known.any(height => height is not none) and report.ends_with("Remeasure\n  none\n") {
    expect heights.size == markers.size
  }

  corrections = rows_of(adjusted, "Corrections")
  expect corrections.size == walks.size
  for i, row in corrections {
    expect row[..3] == ["{i + 1}", walks[i].from.name, walks[i].to.name]
    expect units_of(row[3]) == plain_rise(walks[i])
    if heights.get(row[1]) is some(start) and heights.get(row[2]) is some(end) {
      expect start + units_of(row[3]) + units_of(row[4]) == end
      is_good = reasons_for(report, "stretch {i + 1},").all(reason => reason == "no loop checks it")
      expect row[5..].join(" ") == if is_good { "used" } else { "left out" }
    } else {
      expect row[4..] == ["-", "left", "out"]
    }
  }
}
