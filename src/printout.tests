// Helpers that print a book's report, and read it back.
import ./adjustment { Adjustment, Weighting }
import ./fieldwork { Known, Walk, book_of }
import ./fixtures { read_book, usual }
import ./loops
import ./report { render, render_adjusted }
import ./survey { Survey }

pub fn report_of(text: Str) -> Text {
  render(Survey.of(read_book("day 2026-10-12; {text}"), usual))
}

pub fn printed(walks: [Walk], known: Known, loop_miss: loops.Tolerance = usual.loop_miss) -> Text {
  render(Survey.of(book_of(walks, known), survey.Tolerances { ..usual, loop_miss }))
}

pub fn printed_adjustment(walks: [Walk], known: Known, weighting: Weighting) -> Text {
  found = Survey.of(book_of(walks, known), usual)
  render_adjusted(found, Adjustment.of(found.network, found.trusts(), weighting))
}

pub fn section_of(report: Str, title: Str) -> Text {
  report.split_text("\n\n").first_where(text => text.starts_with(title))
    else panic("it's always there")
}

// The words of each row in a section's table.
pub fn rows_of(report: Str, title: Str) -> List<List<Text>> {
  section_of(report, title).lines()[2..].map(line => line.words().map(word => copy word))
}

// A height in meters and a miss in millimeters both end in the place of one instrument unit.
pub fn units_of(number: Str) -> Int { number.replace(".", "").to_int() else panic("it's a number") }

// They're around each stretch's number in a loop's route.
pub const brackets = ascii_set("[]")

// The lines under one heading in the Remeasure list.
pub fn reasons_for(report: Str, heading: Str) -> List<Text> {
  lines = section_of(report, "Remeasure").lines()
  start = lines.find_where(line => line.starts_with("  {heading}")) else return []
  under = lines[start + 1..]
  under[..under.find_where(line => not line.starts_with("    ")) else under.size].map(
    line => copy line.trim()
  )
}

pub fn is_in_doubt(reasons: [Text]) -> Bool { reasons.any(reason => reason != "no loop checks it") }

// Whether the first reason gives a range, and a direction, that would put right an error.
pub fn corrects(reasons: [Text], error: Int) -> Bool {
  reason = reasons.first() else return false
  [least, "to", most, "mm", way] = reason.words().list().last_items(5) else return false
  units_of(least) <= error.abs() <= units_of(most)
    and way == if error > 0 { "lower" } else { "higher" }
}
