import ./fieldwork { Known, Walk, book_of }
import ./fixtures { usual }
import ./printout { reasons_for, report_of }
import ./report { render }
import ./survey { Survey }

test "a route that misses casts doubt on the known heights at its ends" {
  text = report_of("known A -1; known B 0.1; setup; back 1 A 2 500; fore 2 B 1 500")
  expect text.contains("A       -1.00000  doubtful  known height\n")
  expect text.contains("-100.00        4.00  MISSES  (datum) [known] A [1] B [known] (datum)\n")
  expect text.contains("if its rise were 96.00 to 104.00 mm higher\n")
  expect text.contains(
    "height of A\n    its loops would close if it were 96.00 to 104.00 mm higher\n"
  )
  expect text.contains(
    "height of B\n    its loops would close if it were 96.00 to 104.00 mm lower\n"
  )
}

test "misses with no single explanation say so" {
  text = report_of(
    "setup; back 1 A 1 9; fore 2 B 0 9; setup; back 3 A 2 9; fore 4 B 0 9; setup; back 5 A 3 9; fore 6 B 0 9"
  )
  expect text.count("no single error explains") == 3
}

test "a setup that can't be used is listed with the reason" {
  text = report_of("setup; back 1 A 2 30; setup; back 2 A 2 30; back 3 B 2 30; fore 4 C 1 30")
  expect text.contains("setup 1 on 2026-10-12 (not used)\n    it has no foresight\n")
  expect text.contains(
    "setup 2 on 2026-10-12 (not used)\n    its backsights name different markers\n"
  )
}

test "Remeasure lists just what isn't trusted, however much that is" (
  walks: List<Walk>,
  known: Known,
) {
  found = Survey.of(book_of(walks, known), usual)
  report = render(found)
  for i, link in found.network.links {
    heading = if link.source is :known(given) {
      "the known height of {given.name}"
    } else {
      "stretch {i + 1},"
    }

    expect reasons_for(report, heading).is_empty() == (found.findings[i].trust() is :checked)
  }

  expect found.needs_remeasuring() == not report.ends_with("Remeasure\n  none\n")
}
