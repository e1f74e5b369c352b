// These tests run the real main, with the real C module, on a simulated machine.
import server/scenarios { CommandResult, run_command, write_file }
import ./field_notes { drifting_line, one_setup, triangle }
import ./fixtures { Place }

// The machine begins with two texts of books, in the files `in` and `other`.
pub fn with_tool(scene: fn()) {
  scenarios.run(
    main,
    autostart: false,
    files: [("in", one_setup), ("other", "day 2026-10-13\n")],
    scene,
  )
}

// Makes the files `text` and `book`.
pub fn pack_book(text: [u8]) {
  write_file("text", text)
  expect run_command("pack text -o book") == CommandResult {}
}

pub fn refusal(message: Str) -> CommandResult {
  CommandResult { exit_code: 2, stderr: "levelbook: {message}\n" }
}

pub fn save_failure(message: Str) -> CommandResult {
  CommandResult { ..refusal(message), exit_code: 3 }
}

pub fn unreached_warning(name: Str) -> Text {
  "levelbook: no stretch reaches the known height of {name}\n"
}

test "returns that miss as their outward runs do are in doubt too" with scenarios {
  with_tool(() => {
    pack_book(triangle)
    remeasure = """
      Remeasure
        stretch 1, A to B on 2026-10-24
          it's on a loop that misses, and no single error explains the misses there
        stretch 3, B to C on 2026-10-24
          it's on a loop that misses, and no single error explains the misses there
        stretch 5, C to A on 2026-10-24
          it's on a loop that misses, and no single error explains the misses there
        stretch 2, B to A on 2026-10-24
          it's on a loop that misses without the other suspects
        stretch 4, C to B on 2026-10-24
          it's on a loop that misses without the other suspects
        stretch 6, A to C on 2026-10-24
          it's on a loop that misses without the other suspects

      """

    reported = """
      Heights
        marker   height m  status    source
        A       100.00000  given     known height
        B       101.10000  doubtful  stretch 1 from A
        C       102.00000  doubtful  stretch 5 from A
        D       100.50000  checked   stretch 7 from A

      Stretches
        stretch  day         from  to  setups  length m    rise m
        1        2026-10-24  A     B   1         500.00  +1.10000
        2        2026-10-24  B     A   2-3       500.00  -1.10000
        3        2026-10-24  B     C   4         500.00  +1.00000
        4        2026-10-24  C     B   5-6       500.00  -1.00000
        5        2026-10-24  C     A   7         500.00  -2.00000
        6        2026-10-24  A     C   8-9       500.00  +2.00000
        7        2026-10-24  A     D   10        100.00  +0.50000
        8        2026-10-24  D     A   11        100.00  -0.50040

      Loops
        loop  length m  miss mm  allowed mm  result  route [stretch]
        1      1000.00     0.00        4.00  closes  A [1] B [2] A
        2      1000.00     0.00        4.00  closes  B [3] C [4] B
        3      1500.00  +100.00        4.89  MISSES  A [1] B [3] C [5] A
        4      1000.00     0.00        4.00  closes  C [5] A [6] C
        5       200.00    -0.40        1.78  closes  A [7] D [8] A
        6      1500.00  -100.00        4.89  MISSES  C [4] B [2] A [6] C


      """
    expect run_command("report book")
      == CommandResult { exit_code: 1, stdout: reported + remeasure }

    adjusted = """
      Adjusted heights
        marker   height m  status
        A       100.00000  held
        B               -  unknown
        C               -  unknown
        D       100.50020  adjusted

      Corrections
        stretch  from  to    rise m  correction mm  use
        1        A     B   +1.10000              -  left out
        2        B     A   -1.10000              -  left out
        3        B     C   +1.00000              -  left out
        4        C     B   -1.00000              -  left out
        5        C     A   -2.00000              -  left out
        6        A     C   +2.00000              -  left out
        7        A     D   +0.50000          +0.20  used
        8        D     A   -0.50040          +0.20  used

      Fit
        0.89 mm in 1 km, with 1 spare


      """
    expect run_command("adjust book")
      == CommandResult { exit_code: 1, stdout: adjusted + remeasure }
  })
}

test "a misspelled known height gets a warning, even if the survey passes" with scenarios {
  with_tool(() => {
    pack_book(drifting_line)
    expect run_command("adjust book --csv heights.csv").stderr == unreached_warning("m4")
    expect run_command("report book --loop-tolerance 6").stderr == unreached_warning("m4")
  })
}

test "there's no warning without the tables" with scenarios {
  with_tool(() => {
    pack_book(drifting_line)
    expect run_command("dump book").stderr == ""
    expect run_command("adjust book --csv book")
      == save_failure("book: this is a level book, so it isn't replaced")
  })
}

// One setup. It's a stretch only if it's `whole`.
data Hop { from: Place, to: Place, rise: i8, kind: HopKind }
type HopKind = whole | canceled | to_temporary
type Hops = List<Hop> where it.size <= 4

test "the tables come with a warning of each known height that no stretch reaches, in their order" (
  known: List<Place>,
  hops: Hops,
  is_adjusted: Bool,
) with scenarios {
  var text = "day 2026-10-12\n" + known.map(place => "known {place.name} 0\n").join("")
  for i, hop in hops {
    mark = if hop.kind is :to_temporary { "~" } else { "" }
    text += "setup\nback {2 * i} {hop.from.name} {hop.rise} 9\nfore {2 * i + 1} {mark}{hop.to.name} 0 9\n"
    if hop.kind is :canceled { text += "cancel {2 * i}\ncancel {2 * i + 1}\n" }
  }

  lonely = known
    .filter(
      place => not hops.any(hop => hop.kind is :whole and (hop.from == place or hop.to == place))
    )
    .map(place => place.name)

  with_tool(() => {
    pack_book(text)
    result =
      run_command(if is_adjusted and not known.is_empty() { "adjust book" } else { "report book" })
    markers = result.stdout.cut_text("\n\n").0.lines().filter_map(row => row.words().first())
    expect lonely.all(name => markers.has(name))
    expect result.stderr == markers.filter(name => lonely.has(name)).map(unreached_warning).join("")
    expect result.exit_code == Int(not result.stdout.ends_with("Remeasure\n  none\n"))
  })
}
