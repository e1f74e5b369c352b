import server/scenarios { CommandResult, run_command }
import ./field_notes { triangle }
import ./fieldwork { Known, Pair, Walk, book_of, walks_between }
import ./fixtures { Place, setups, usual }
import ./main { pack_book, with_tool }
import ./printout { brackets, is_in_doubt, printed, reasons_for, report_of, rows_of, section_of }
import ./report { render }
import ./survey { Survey }

const retest_reason = "it's on a loop that misses without the other suspects"

test "the rest is tested as often as it takes" {
  text = report_of(setups("AB100 BC0 CA0 ".repeat(4)))
  expect text.count("MISSES") == 4 and text.count(retest_reason) == 9
}

test "repeats that differ are enough to have the rest tested, and are listed after what that blames" {
  // The last two runs are each within 4 mm of the first, but not of each other.
  text = report_of(
    "setup; back 90 A 0 250; fore 91 B -0.001 250; fore 92 B 0.001 250; {setups("AB3 AB-3")}"
  )
  expect rows_of(text, "Loops").map(row => row[4]) == ["closes", "closes", "MISSES"]
  expect section_of(text, "Remeasure") == """
    Remeasure
      stretch 2, A to B on 2026-10-12
        {retest_reason}
      stretch 3, A to B on 2026-10-12
        {retest_reason}
      stretch 1, A to B on 2026-10-12
        setup 1: foresights 91 and 92 differ by 2.00 mm

    """
}

// Part of a book. `numbers` has each stretch's number in the whole.
data Rest { walks: List<Walk> = [], numbers: List<Int> = [], known: Known }

// Leaves out stretches and known heights by the reasons that Remeasure gives for them.
fn rest_of(report: Str, walks: [Walk], known: Known, is_left_out: fn([Text]) -> Bool) -> Rest {
  var rest = Rest { known }
  for i, walk in walks {
    if is_left_out(reasons_for(report, "stretch {i + 1},")) { continue }
    rest.walks.push(walk)
    rest.numbers.push(i + 1)
  }

  for place in Place.all {
    if is_left_out(reasons_for(report, "the known height of {place.name}")) {
      rest.known[Int(place)] = none
    }
  }

  rest
}

// A word of a route in the rest's own report, as the whole book's would have it.
fn Rest.renumbered(self, word: Str) -> Text {
  number = word.trim_chars(brackets).to_int() else return word
  "[{@numbers[number - 1]}]"
}

test "what isn't in doubt, reported alone, shows no loop that misses" (
  pairs: List<Pair>,
  known: Known,
) {
  walks = walks_between(pairs)
  rest = rest_of(printed(walks, known), walks, known, is_in_doubt)
  expect not printed(rest.walks, rest.known).contains("MISSES")
}

test "testing the rest adds just what a report of the rest alone would blame, and its missed loops" (
  pairs: List<Pair>,
  known: Known,
) {
  walks = walks_between(pairs)
  found = Survey.of(book_of(walks, known), usual)
  report = render(found)
  rest =
    rest_of(report, walks, known, reasons => is_in_doubt(reasons) and reasons != [retest_reason])
  alone = printed(rest.walks, rest.known)

  missed = rows_of(alone, "Loops").filter(row => row[4] == "MISSES")
  expect rows_of(report, "Loops")[loops.find(found.network, usual.loop_miss).size..]
      .map(row => copy row[1..])
    == missed.map(row => row[1..5] + row[5..].map(word => rest.renumbered(word)))

  var entries = ""
  for i, walk in rest.walks {
    if is_in_doubt(reasons_for(alone, "stretch {i + 1},")) {
      entries += "  stretch {rest.numbers[i]}, {walk.from.name} to {walk.to.name} on 2026-10-12\n"
      entries += "    {retest_reason}\n"
    }
  }

  for place in Place.all {
    if is_in_doubt(reasons_for(alone, "the known height of {place.name}")) {
      entries += "  the known height of {place.name}\n    {retest_reason}\n"
    }
  }

  (before, some(after)) = report.cut_text(entries) else panic("they're listed together")
  expect entries.is_empty()
    or not after.contains("loop that misses") and not after.contains("would")
  expect not before.contains(retest_reason)
    and report.count(retest_reason) == entries.count(retest_reason)
}

test "returns that miss as their outward runs do are in doubt too" with scenarios {
  with_tool(() => {
    pack_book(triangle)
    remeasure = """
      Remeasure
        stretch 1, A to B on 2026-10-24
          it's on a loop that misses, and no single error explains the misses there
        stretch 3, B to C on 2026-10-24
          it's on a loop that misses, and no single error explains the misses there
        stretch 5, C to A on 2026-10-24
          it's on a loop that misses, and no single error explains the misses there
        stretch 2, B to A on 2026-10-24
          it's on a loop that misses without the other suspects
        stretch 4, C to B on 2026-10-24
          it's on a loop that misses without the other suspects
        stretch 6, A to C on 2026-10-24
          it's on a loop that misses without the other suspects

      """

    reported = """
      Heights
        marker   height m  status    source
        A       100.00000  given     known height
        B       101.10000  doubtful  stretch 1 from A
        C       102.00000  doubtful  stretch 5 from A
        D       100.50000  checked   stretch 7 from A

      Stretches
        stretch  day         from  to  setups  length m    rise m
        1        2026-10-24  A     B   1         500.00  +1.10000
        2        2026-10-24  B     A   2-3       500.00  -1.10000
        3        2026-10-24  B     C   4         500.00  +1.00000
        4        2026-10-24  C     B   5-6       500.00  -1.00000
        5        2026-10-24  C     A   7         500.00  -2.00000
        6        2026-10-24  A     C   8-9       500.00  +2.00000
        7        2026-10-24  A     D   10        100.00  +0.50000
        8        2026-10-24  D     A   11        100.00  -0.50040

      Loops
        loop  length m  miss mm  allowed mm  result  route [stretch]
        1      1000.00     0.00        4.00  closes  A [1] B [2] A
        2      1000.00     0.00        4.00  closes  B [3] C [4] B
        3      1500.00  +100.00        4.89  MISSES  A [1] B [3] C [5] A
        4      1000.00     0.00        4.00  closes  C [5] A [6] C
        5       200.00    -0.40        1.78  closes  A [7] D [8] A
        6      1500.00  -100.00        4.89  MISSES  C [4] B [2] A [6] C


      """
    expect run_command("report book")
      == CommandResult { exit_code: 1, stdout: reported + remeasure }

    adjusted = """
      Adjusted heights
        marker   height m  status
        A       100.00000  held
        B               -  unknown
        C               -  unknown
        D       100.50020  adjusted

      Corrections
        stretch  from  to    rise m  correction mm  use
        1        A     B   +1.10000              -  left out
        2        B     A   -1.10000              -  left out
        3        B     C   +1.00000              -  left out
        4        C     B   -1.00000              -  left out
        5        C     A   -2.00000              -  left out
        6        A     C   +2.00000              -  left out
        7        A     D   +0.50000          +0.20  used
        8        D     A   -0.50040          +0.20  used

      Fit
        0.89 mm in 1 km, with 1 spare


      """
    expect run_command("adjust book")
      == CommandResult { exit_code: 1, stdout: adjusted + remeasure }
  })
}
