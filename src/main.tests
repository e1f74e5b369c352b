// These tests run the real main, with the real C module, on a simulated machine.
import server/scenarios {
  CommandResult, check_all_or_nothing, check_concurrent, read_file, read_file_bytes, run_command,
  write_file,
}
import ./field_notes { drifting_line, one_setup, triangle }
import ./fixtures { Place }

// The machine begins with two texts of books, in the files `in` and `other`.
pub fn with_tool(scene: fn()) {
  scenarios.run(
    main,
    autostart: false,
    files: [("in", one_setup), ("other", "day 2026-10-13\n")],
    scene,
  )
}

// Makes the files `text` and `book`.
pub fn pack_book(text: [u8]) {
  write_file("text", text)
  expect run_command("pack text -o book") == CommandResult {}
}

pub fn refusal(message: Str) -> CommandResult {
  CommandResult { exit_code: 2, stderr: "levelbook: {message}\n" }
}

pub fn save_failure(message: Str) -> CommandResult {
  CommandResult { ..refusal(message), exit_code: 3 }
}

pub fn unreached_warning(name: Str) -> Text {
  "levelbook: no stretch reaches the known height of {name}\n"
}

const ridge = """
  day 2026-10-20
  known NAMCHE 3440.00000
  setup
  back 1 NAMCHE 2.50000 50.00
  fore 2 ~T1 0.50000 50.00
  setup
  back 3 ~T1 2.00000 50.00
  fore 4 BM-7/A 0.75000 50.00
  setup
  back 5 BM-7/A 0.20000 25.00
  fore 6 NAMCHE 3.45060 25.00
  """

const ridge_csv = "marker,height_m,status\nNAMCHE,3440.00000,held\nBM-7/A,3443.25048,adjusted\n"

// It's longer than any that replaces it.
const old_csv = """
  marker,height_m,status
  OLD1,1.00000,adjusted
  OLD2,2.00000,adjusted
  OLD3,3.00000,adjusted
  OLD4,4.00000,adjusted
  OLD5,5.00000,adjusted
  OLD6,6.00000,adjusted

  """

const spreadsheet_csv = "\u{feff}marker,height_m,status\r\nOLD1,1.00000,adjusted\r\n"

test "adjust saves the heights that it prints, by length or by setups" with scenarios {
  with_tool(() => {
    pack_book(ridge)
    by_length = """
      Adjusted heights
        marker    height m  status
        NAMCHE  3440.00000  held
        BM-7/A  3443.25048  adjusted

      Corrections
        stretch  from    to        rise m  correction mm  use
        1        NAMCHE  BM-7/A  +3.25000          +0.48  used
        2        BM-7/A  NAMCHE  -3.25060          +0.12  used

      Fit
        1.20 mm in 1 km, with 1 spare

      Remeasure
        none

      """
    expect run_command("adjust book --csv heights.csv") == CommandResult { stdout: by_length }
    expect read_file("heights.csv") == ridge_csv

    by_setups = """
      Adjusted heights
        marker    height m  status
        NAMCHE  3440.00000  held
        BM-7/A  3443.25040  adjusted

      Corrections
        stretch  from    to        rise m  correction mm  use
        1        NAMCHE  BM-7/A  +3.25000          +0.40  used
        2        BM-7/A  NAMCHE  -3.25060          +0.20  used

      Fit
        0.35 mm in 1 setup, with 1 spare

      Remeasure
        none

      """
    expect run_command("adjust book --by-setups --csv heights.csv")
      == CommandResult { stdout: by_setups }
    expect read_file("heights.csv") == ridge_csv.replace("3443.25048", "3443.25040")
  })
}

test "the old file is replaced, even when there's something to remeasure" with scenarios {
  with_tool(() => {
    pack_book("""
      day 2026-10-21
      known PIER 0.25000
      setup
      back 1 PIER 1.00000 40.00
      fore 2 SLUICE 1.25500 40.00
      setup
      back 3 SLUICE 1.30000 40.00
      fore 4 PIER 1.04500 40.00
      setup
      back 5 PIER 1.80000 30.00
      fore 6 GAUGE 0.60000 30.00
      setup
      back 7 HUT 1.50000 25.00
      fore 8 WELL 1.10000 25.00
      """)

    write_file("heights.csv", each(old_csv, "", "marker,height_m,status", spreadsheet_csv))
    stdout = """
      Adjusted heights
        marker  height m  status
        PIER     0.25000  held
        SLUICE  -0.00500  adjusted
        GAUGE    1.45000  unchecked
        HUT            -  unknown
        WELL           -  unknown

      Corrections
        stretch  from    to        rise m  correction mm  use
        1        PIER    SLUICE  -0.25500           0.00  used
        2        SLUICE  PIER    +0.25500           0.00  used
        3        PIER    GAUGE   +1.20000           0.00  used
        4        HUT     WELL    +0.40000              -  left out

      Fit
        0.00 mm in 1 km, with 1 spare

      Remeasure
        stretch 3, PIER to GAUGE on 2026-10-21
          no loop checks it
        stretch 4, HUT to WELL on 2026-10-21
          no loop checks it
        stretch 4 and those joined to it
          no route to a known height

      """
    expect run_command("adjust book --csv heights.csv") == CommandResult { exit_code: 1, stdout }

    saved = """
      marker,height_m,status
      PIER,0.25000,held
      SLUICE,-0.00500,adjusted
      GAUGE,1.45000,unchecked
      HUT,,unknown
      WELL,,unknown

      """
    expect read_file("heights.csv") == saved
  })
}

test "a file that can't be saved is named, and nothing else is printed" with scenarios {
  with_tool(() => {
    pack_book(ridge)
    expect run_command("adjust book --csv nowhere/heights.csv")
      == save_failure("nowhere/heights.csv: no such file or folder")
    expect run_command("dump nowhere") == refusal("nowhere: no such file or folder")

    write_file("office/heights.csv", old_csv)
    expect run_command("adjust book --csv office") == save_failure("office: it's a folder")
  })
}

test "if adjust refuses its input, the file is neither made nor changed" with scenarios {
  with_tool(() => {
    pack_book("""
      day 2026-10-22
      setup
      back 1 A 1.50000 30.00
      fore 2 B 1.00000 30.00
      setup
      back 3 B 1.00000 30.00
      fore 4 A 1.50000 30.00
      """)

    write_file("contradictory", Packed.encode(transcript.parse("{one_setup}cancel 3")))
    whole = Packed.encode(transcript.parse(ridge))
    write_file("cut", whole[..whole.size - 5])
    write_file("heights.csv", old_csv)
    name = each("book", "contradictory", "cut", "in", "missing")
    refused = run_command("adjust {name}")
    expect refused.exit_code == 2
    expect run_command("adjust {name} --csv heights.csv") == refused
    expect run_command("adjust {name} --csv new.csv") == refused
    expect read_file("heights.csv") == old_csv and read_file("new.csv") is none
  })
}

test "the heights never replace a book, be it their own, another or a damaged one" with scenarios {
  with_tool(() => {
    pack_book(ridge)
    another = Packed.encode(transcript.parse(one_setup))
    write_file("another.csv", another)
    write_file("cut", another[..another.size - 5])
    write_file("header", another[..4])
    name = each("book", "./book", "another.csv", "cut", "header")
    before = read_file_bytes(name.trim_prefix("./")) else panic("it was just written")
    expect run_command("adjust book --csv {name}")
      == save_failure("{name}: this is a level book, so it isn't replaced")
    expect read_file_bytes(name.trim_prefix("./")) == before
  })
}

test "nor do they replace the field notes, or a book whose first byte is damaged" with scenarios {
  with_tool(() => {
    pack_book(triangle)
    write_file("hurt.lvb", "XVB1K\u{1a}\u{4}\u{c}\u{11}\u{5}LUKLA\u{1a}%Mu")
    name = each("text", "hurt.lvb")
    before = read_file_bytes(name)
    result = run_command("adjust book --csv {name}")
    expect read_file_bytes(name) == before
    expect result
      == save_failure("{name}: this isn't a file of saved heights, so it isn't replaced")
  })
}

test "nor a file that's only nearly empty, or nearly headed as saved heights are" with scenarios {
  with_tool(() => {
    pack_book(ridge)
    near_misses = [
      "LVB",
      "\n",
      "\u{feff}",
      "marker,height_m,statu",
      "\n{old_csv}",
      "\u{feff}{spreadsheet_csv}",
      old_csv.upper_ascii(),
    ]
    contents = each(near_misses)
    write_file("heights.csv", contents)
    expect run_command("adjust book --csv heights.csv")
      == save_failure("heights.csv: this isn't a file of saved heights, so it isn't replaced")
    expect read_file("heights.csv") == contents
  })
}

test "the other commands don't take --csv" with scenarios {
  with_tool(() => {
    pack_book(ridge)
    command = each("report book", "dump book", "pack in -o another")
    expect run_command("{command} --csv heights.csv").exit_code == 2
    expect read_file("heights.csv") is none
  })
}

test "whatever fails, the file is the whole old one or the whole new one" with scenarios {
  with_tool(() => {
    pack_book(ridge)
    if each(true, false) { write_file("heights.csv", old_csv) }
    check_all_or_nothing("adjust book --csv heights.csv")
  })
}

test "a full or failing disk leaves the old file, and nothing is printed" with scenarios {
  with_tool(() => {
    pack_book(ridge)
    write_file("heights.csv", old_csv)
    scenarios.set_disk_fault(each(:full, :error))
    result = run_command("adjust book --csv heights.csv")
    expect result.exit_code == 3 and result.stdout == "" and result.stderr.contains("heights.csv")
    expect read_file("heights.csv") == old_csv
  })
}

test "a file that can't be read isn't replaced, since it might be a book" with scenarios {
  with_tool(() => {
    pack_book(ridge)
    write_file("heights.csv", old_csv)
    scenarios.main_host().edit_disk(disk => disk.denied = ["heights.csv"])
    expect run_command("adjust book --csv heights.csv")
      == save_failure("heights.csv: access is denied")
    expect read_file("heights.csv") == old_csv
  })
}

test "two adjusts that save to one name take turns" with scenarios {
  with_tool(() => {
    pack_book(ridge)
    if each(true, false) { write_file("heights.csv", old_csv) }
    check_concurrent("adjust book --csv heights.csv", "adjust book --by-setups --csv heights.csv")
  })
}

test "a book that's packed while the heights are being saved isn't overwritten" with scenarios {
  with_tool(() => {
    pack_book(ridge)
    (saving, packing) = ("adjust book --csv taken", "pack in -o taken")
    if each(true, false) {
      check_concurrent(saving, packing)
    } else {
      check_concurrent(packing, saving)
    }
  })
}

test "returns that miss as their outward runs do are in doubt too" with scenarios {
  with_tool(() => {
    pack_book(triangle)
    remeasure = """
      Remeasure
        stretch 1, A to B on 2026-10-24
          it's on a loop that misses, and no single error explains the misses there
        stretch 3, B to C on 2026-10-24
          it's on a loop that misses, and no single error explains the misses there
        stretch 5, C to A on 2026-10-24
          it's on a loop that misses, and no single error explains the misses there
        stretch 2, B to A on 2026-10-24
          it's on a loop that misses without the other suspects
        stretch 4, C to B on 2026-10-24
          it's on a loop that misses without the other suspects
        stretch 6, A to C on 2026-10-24
          it's on a loop that misses without the other suspects

      """

    reported = """
      Heights
        marker   height m  status    source
        A       100.00000  given     known height
        B       101.10000  doubtful  stretch 1 from A
        C       102.00000  doubtful  stretch 5 from A
        D       100.50000  checked   stretch 7 from A

      Stretches
        stretch  day         from  to  setups  length m    rise m
        1        2026-10-24  A     B   1         500.00  +1.10000
        2        2026-10-24  B     A   2-3       500.00  -1.10000
        3        2026-10-24  B     C   4         500.00  +1.00000
        4        2026-10-24  C     B   5-6       500.00  -1.00000
        5        2026-10-24  C     A   7         500.00  -2.00000
        6        2026-10-24  A     C   8-9       500.00  +2.00000
        7        2026-10-24  A     D   10        100.00  +0.50000
        8        2026-10-24  D     A   11        100.00  -0.50040

      Loops
        loop  length m  miss mm  allowed mm  result  route [stretch]
        1      1000.00     0.00        4.00  closes  A [1] B [2] A
        2      1000.00     0.00        4.00  closes  B [3] C [4] B
        3      1500.00  +100.00        4.89  MISSES  A [1] B [3] C [5] A
        4      1000.00     0.00        4.00  closes  C [5] A [6] C
        5       200.00    -0.40        1.78  closes  A [7] D [8] A
        6      1500.00  -100.00        4.89  MISSES  C [4] B [2] A [6] C


      """
    expect run_command("report book")
      == CommandResult { exit_code: 1, stdout: reported + remeasure }

    adjusted = """
      Adjusted heights
        marker   height m  status
        A       100.00000  held
        B               -  unknown
        C               -  unknown
        D       100.50020  adjusted

      Corrections
        stretch  from  to    rise m  correction mm  use
        1        A     B   +1.10000              -  left out
        2        B     A   -1.10000              -  left out
        3        B     C   +1.00000              -  left out
        4        C     B   -1.00000              -  left out
        5        C     A   -2.00000              -  left out
        6        A     C   +2.00000              -  left out
        7        A     D   +0.50000          +0.20  used
        8        D     A   -0.50040          +0.20  used

      Fit
        0.89 mm in 1 km, with 1 spare


      """
    expect run_command("adjust book")
      == CommandResult { exit_code: 1, stdout: adjusted + remeasure }
  })
}

test "a steady drift is listed, though each stretch agrees with its return" with scenarios {
  with_tool(() => {
    var out = "", home = ""
    for i in 0..50 {
      out += "setup\nback {4 * i} M{i} 1.5 500\nfore {4 * i + 1} M{i + 1} 0.5 500\n"
      home = "setup\nback {4 * i + 2} M{i + 1} 0.5 500\nfore {4 * i + 3} M{i} 1.505 500\n{home}"
    }

    pack_book("day 2026-10-25\nknown M0 100\n{out}{home}")
    result = run_command("{each("report", "adjust")} book")
    expect result.exit_code == 1
    expect result.stdout.ends_with("""
      Remeasure
        stretch 1 and the rest of its line
          out and back it misses by 250.00 mm, where 40.00 mm is allowed

      """)
  })
}

test "a line that drifts is still adjusted, and is held to the loop tolerance" with scenarios {
  with_tool(() => {
    pack_book(drifting_line)
    write_file("heights.csv", spreadsheet_csv)
    adjusted = """
      Adjusted heights
        marker   height m  status
        M0      100.00000  held
        M1      101.00150  adjusted
        M2      102.00300  adjusted
        M3      103.00450  adjusted
        M4      104.00600  adjusted
        m4      108.00000  held

      Corrections
        stretch  from  to    rise m  correction mm  use
        1        M0    M1  +1.00000          +1.50  used
        2        M1    M2  +1.00000          +1.50  used
        3        M2    M3  +1.00000          +1.50  used
        4        M3    M4  +1.00000          +1.50  used
        5        M4    M3  -1.00300          +1.50  used
        6        M3    M2  -1.00300          +1.50  used
        7        M2    M1  -1.00300          +1.50  used
        8        M0    M1  +1.00300          -1.50  used

      Fit
        3.00 mm in 1 km, with 4 spare

      Remeasure
        stretch 1 and the rest of its line
          out and back it misses by 12.00 mm, where 8.00 mm is allowed

      """
    saving = run_command("adjust book --csv heights.csv")
    expect saving.exit_code == 1 and saving.stdout == adjusted
    expect read_file("heights.csv") == """
      marker,height_m,status
      M0,100.00000,held
      M1,101.00150,adjusted
      M2,102.00300,adjusted
      M3,103.00450,adjusted
      M4,104.00600,adjusted
      m4,108.00000,held

      """

    reported = """
      Heights
        marker   height m  status   source
        M0      100.00000  given    known height
        M1      101.00000  checked  stretch 1 from M0
        M2      102.00000  checked  stretch 2 from M1
        M3      103.00000  checked  stretch 3 from M2
        M4      104.00000  checked  stretch 4 from M3
        m4      108.00000  given    known height

      Stretches
        stretch  day         from  to  setups  length m    rise m
        1        2026-10-25  M0    M1  1         500.00  +1.00000
        2        2026-10-25  M1    M2  2         500.00  +1.00000
        3        2026-10-25  M2    M3  3         500.00  +1.00000
        4        2026-10-25  M3    M4  4         500.00  +1.00000
        5        2026-10-25  M4    M3  5         500.00  -1.00300
        6        2026-10-25  M3    M2  6         500.00  -1.00300
        7        2026-10-25  M2    M1  7         500.00  -1.00300
        8        2026-10-25  M0    M1  8         500.00  +1.00300

      Loops
        loop  length m  miss mm  allowed mm  result  route [stretch]
        1      1000.00    -3.00        6.00  closes  M3 [4] M4 [5] M3
        2      1000.00    -3.00        6.00  closes  M2 [3] M3 [6] M2
        3      1000.00    -3.00        6.00  closes  M1 [2] M2 [7] M1
        4      1000.00    +3.00        6.00  closes  M1 [1] M0 [8] M1

      Remeasure
        none

      """
    lenient = run_command("report book --loop-tolerance 6")
    expect lenient.exit_code == 0 and lenient.stdout == reported
  })
}

test "a misspelled known height gets a warning, even if the survey passes" with scenarios {
  with_tool(() => {
    pack_book(drifting_line)
    expect run_command("adjust book --csv heights.csv").stderr == unreached_warning("m4")
    expect run_command("report book --loop-tolerance 6").stderr == unreached_warning("m4")
  })
}

test "there's no warning without the tables" with scenarios {
  with_tool(() => {
    pack_book(drifting_line)
    expect run_command("dump book").stderr == ""
    expect run_command("adjust book --csv book")
      == save_failure("book: this is a level book, so it isn't replaced")
  })
}

// One setup. It's a stretch only if it's `whole`.
data Hop { from: Place, to: Place, rise: i8, kind: HopKind }
type HopKind = whole | canceled | to_temporary
type Hops = List<Hop> where it.size <= 4

test "the tables come with a warning of each known height that no stretch reaches, in their order" (
  known: List<Place>,
  hops: Hops,
  is_adjusted: Bool,
) with scenarios {
  var text = "day 2026-10-12\n" + known.map(place => "known {place.name} 0\n").join("")
  for i, hop in hops {
    mark = if hop.kind is :to_temporary { "~" } else { "" }
    text += "setup\nback {2 * i} {hop.from.name} {hop.rise} 9\nfore {2 * i + 1} {mark}{hop.to.name} 0 9\n"
    if hop.kind is :canceled { text += "cancel {2 * i}\ncancel {2 * i + 1}\n" }
  }

  lonely = known
    .filter(
      place => not hops.any(hop => hop.kind is :whole and (hop.from == place or hop.to == place))
    )
    .map(place => place.name)

  with_tool(() => {
    pack_book(text)
    result =
      run_command(if is_adjusted and not known.is_empty() { "adjust book" } else { "report book" })
    markers = result.stdout.cut_text("\n\n").0.lines().filter_map(row => row.words().first())
    expect lonely.all(name => markers.has(name))
    expect result.stderr == markers.filter(name => lonely.has(name)).map(unreached_warning).join("")
    expect result.exit_code == Int(not result.stdout.ends_with("Remeasure\n  none\n"))
  })
}
