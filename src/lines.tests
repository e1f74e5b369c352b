import server/scenarios { read_file, run_command, write_file }
import ./field_notes { drifting_line, spreadsheet_csv }
import ./fixtures { read_book, setups, usual }
import ./main { pack_book, with_tool }
import ./printout { is_in_doubt, reasons_for, report_of, rows_of, section_of, units_of }
import ./report { render }
import ./survey { Survey }
import ./units { Millimeters }
import ./valleys { Valley }

// Each Remeasure entry for a line, as its number and its miss.
fn listed_lines(text: Str) -> Text {
  rows = section_of(report_of(text), "Remeasure").lines().map(line => line.words().list())
  var found = List<Text>()
  for i, row in rows {
    if row.last() == "line" { found.push("{row[1]}: {rows[i + 1][6]}") }
  }

  found.join(", ")
}

const four_sections = "AB0 BC0 CD0 DE0 ED4 DC4 CB4 BA4"

test listed_lines {
  setups(four_sections)                     => "1: 16.00"
  "known C 0; {setups(four_sections)}"      => "1: 16.00"
  setups("{four_sections} CX0")             => "1: 8.00, 3: 8.00"
  setups("{four_sections} CC0")             => "1: 8.00, 3: 8.00"
  setups("{four_sections} BC0")             => "3: 8.00"
  setups("{four_sections} CC50")            => "1: 16.00"
  setups("{four_sections} BC50")            => "1: 16.00"
  setups("{four_sections} EA0 AE4")         => "1: 20.00"
  setups("{four_sections} EA0 AE4 CX0")     => "1: 20.00"
  setups("AB0 BA4 CB4 BC0")                 => ""
  setups("AB0 BC0 CD0 DE0 ED2 DC2 CB2 BA2") => ""
}

test "a line is listed after the setups that aren't used" {
  text = report_of("known Z 0; {setups(four_sections)} setup; back 99 A 1 9")
  expect section_of(text, "Remeasure") == """
    Remeasure
      setup 9 on 2026-10-12 (not used)
        it has no foresight
      stretch 1 and the rest of its line
        out and back it misses by 16.00 mm, where 8.00 mm is allowed
      stretch 1 and those joined to it
        no route to a known height

    """
}

// A row of the Stretches table.
data Listed { number: Int, from: Text, to: Text, length: Int, rise: Int }

fn Listed.meets(self, marker: Str) -> Bool { @from == marker or @to == marker }
fn Listed.joins(self, other: Listed) -> Bool { @meets(other.from) and @meets(other.to) }

// README.md's rule for lines, worked out plainly from the rest of a report.
fn plain_line_entries(report: Str) -> Text {
  good = rows_of(report, "Stretches")
    .filter(row => not is_in_doubt(reasons_for(report, "stretch {row[0]},")))
    .map(row => Listed {
      number: units_of(row[0]),
      from: row[2],
      to: row[3],
      length: units_of(row[5]),
      rise: units_of(row[6]),
    })

  var sections = List<(Listed, Listed)>()
  for one in good {
    if one.from != one.to
        and good.filter(other => other.joins(one)) is [earlier, later]
        and earlier == one {
      sections.push((earlier, later))
    }
  }

  // A line goes on through these.
  inner = Set.of(good.flat_map(one => [one.from, one.to])).keys().filter(marker => {
    good.count(one => one.meets(marker)) == 4 and sections.count(pair => pair.0.meets(marker)) == 2
  })

  var entries = ""
  for first in sections {
    var line: List<(Listed, Listed)> = [first]
    for _ in sections {
      line = sections.filter(pair => {
        line.has(pair)
          or inner.any(marker => pair.0.meets(marker) and line.any(had => had.0.meets(marker)))
      })
    }

    if line.size < 2 or line[0] != first { continue }
    miss = plain_line_miss(line, inner).abs()
    allowed = (400 * 400 * line.sum(pair => pair.0.length + pair.1.length) / 100_000).isqrt()
    if miss > allowed {
      entries += "  stretch {first.0.number} and the rest of its line\n"
      entries += "    out and back it misses by {Millimeters.units(miss)} mm, where {Millimeters.units(allowed)} mm is allowed\n"
    }
  }

  entries
}

// Tries each choice of the sections' starts, until just one leaves each marker inside the line.
fn plain_line_miss(line: [(Listed, Listed)], inner: [Text]) -> Int {
  for choice in 0..1 << line.size {
    starts = List.filled_by(line.size, i => if (choice >> i) % 2 == 0 {
      line[i].0.from
    } else {
      line[i].0.to
    })

    if inner.any(
      marker => starts.count(start => start == marker)
        != Int(line.any(pair => pair.0.meets(marker)))
    ) {
      continue
    }

    var miss = 0
    for i, (earlier, later) in line {
      miss += if earlier.from == starts[i] { earlier.rise } else { -earlier.rise }
      miss += if later.to == starts[i] { later.rise } else { -later.rise }
    }

    return miss
  }

  panic("a line can be walked")
}

test "Remeasure lists just the lines that miss, before any groups with no known height" (
  valley: Valley,
) {
  found = Survey.of(read_book("day 2026-10-12; {valley.text()}"), usual)

  report = render(found)
  entries = plain_line_entries(report)
  expect report.count("its line") == entries.count("its line")
  groups = found.remeasure.filter_map(entry => {
    :group_without_heights(link) = entry else return none
    "  stretch {link + 1} and those joined to it\n    no route to a known height\n"
  })

  expect report.ends_with(entries + groups.join(""))
  expect found.needs_remeasuring() == not report.ends_with("Remeasure\n  none\n")
}

test "a steady drift is listed, though each stretch agrees with its return" with scenarios {
  with_tool(() => {
    var out = "", home = ""
    for i in 0..50 {
      out += "setup\nback {4 * i} M{i} 1.5 500\nfore {4 * i + 1} M{i + 1} 0.5 500\n"
      home = "setup\nback {4 * i + 2} M{i + 1} 0.5 500\nfore {4 * i + 3} M{i} 1.505 500\n{home}"
    }

    pack_book("day 2026-10-25\nknown M0 100\n{out}{home}")
    result = run_command("{each("report", "adjust")} book")
    expect result.exit_code == 1
    expect result.stdout.ends_with("""
      Remeasure
        stretch 1 and the rest of its line
          out and back it misses by 250.00 mm, where 40.00 mm is allowed

      """)
  })
}

test "a line that drifts is still adjusted, and is held to the loop tolerance" with scenarios {
  with_tool(() => {
    pack_book(drifting_line)
    write_file("heights.csv", spreadsheet_csv)
    adjusted = """
      Adjusted heights
        marker   height m  status
        M0      100.00000  held
        M1      101.00150  adjusted
        M2      102.00300  adjusted
        M3      103.00450  adjusted
        M4      104.00600  adjusted
        m4      108.00000  held

      Corrections
        stretch  from  to    rise m  correction mm  use
        1        M0    M1  +1.00000          +1.50  used
        2        M1    M2  +1.00000          +1.50  used
        3        M2    M3  +1.00000          +1.50  used
        4        M3    M4  +1.00000          +1.50  used
        5        M4    M3  -1.00300          +1.50  used
        6        M3    M2  -1.00300          +1.50  used
        7        M2    M1  -1.00300          +1.50  used
        8        M0    M1  +1.00300          -1.50  used

      Fit
        3.00 mm in 1 km, with 4 spare

      Remeasure
        stretch 1 and the rest of its line
          out and back it misses by 12.00 mm, where 8.00 mm is allowed

      """
    saving = run_command("adjust book --csv heights.csv")
    expect saving.exit_code == 1 and saving.stdout == adjusted
    expect read_file("heights.csv") == """
      marker,height_m,status
      M0,100.00000,held
      M1,101.00150,adjusted
      M2,102.00300,adjusted
      M3,103.00450,adjusted
      M4,104.00600,adjusted
      m4,108.00000,held

      """

    reported = """
      Heights
        marker   height m  status   source
        M0      100.00000  given    known height
        M1      101.00000  checked  stretch 1 from M0
        M2      102.00000  checked  stretch 2 from M1
        M3      103.00000  checked  stretch 3 from M2
        M4      104.00000  checked  stretch 4 from M3
        m4      108.00000  given    known height

      Stretches
        stretch  day         from  to  setups  length m    rise m
        1        2026-10-25  M0    M1  1         500.00  +1.00000
        2        2026-10-25  M1    M2  2         500.00  +1.00000
        3        2026-10-25  M2    M3  3         500.00  +1.00000
        4        2026-10-25  M3    M4  4         500.00  +1.00000
        5        2026-10-25  M4    M3  5         500.00  -1.00300
        6        2026-10-25  M3    M2  6         500.00  -1.00300
        7        2026-10-25  M2    M1  7         500.00  -1.00300
        8        2026-10-25  M0    M1  8         500.00  +1.00300

      Loops
        loop  length m  miss mm  allowed mm  result  route [stretch]
        1      1000.00    -3.00        6.00  closes  M3 [4] M4 [5] M3
        2      1000.00    -3.00        6.00  closes  M2 [3] M3 [6] M2
        3      1000.00    -3.00        6.00  closes  M1 [2] M2 [7] M1
        4      1000.00    +3.00        6.00  closes  M1 [1] M0 [8] M1

      Remeasure
        none

      """
    lenient = run_command("report book --loop-tolerance 6")
    expect lenient.exit_code == 0 and lenient.stdout == reported
  })
}
