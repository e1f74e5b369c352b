// `adjust --csv`: what it saves, what it may replace, and what's left if it fails.
import server/scenarios {
  CommandResult, check_all_or_nothing, check_concurrent, read_file, read_file_bytes, run_command,
  write_file,
}
import ./adjustment { Weighting }
import ./field_notes { one_setup, spreadsheet_csv, triangle }
import ./fieldwork { CarefulSurvey, book_of, walks_with }
import ./fixtures { usual }
import ./main { pack_book, refusal, save_failure, with_tool }
import ./packed { Packed }
import ./printout { rows_of }
import ./report { render_adjusted }
import ./survey { Survey }
import ./transcript

const ridge = """
  day 2026-10-20
  known NAMCHE 3440.00000
  setup
  back 1 NAMCHE 2.50000 50.00
  fore 2 ~T1 0.50000 50.00
  setup
  back 3 ~T1 2.00000 50.00
  fore 4 BM-7/A 0.75000 50.00
  setup
  back 5 BM-7/A 0.20000 25.00
  fore 6 NAMCHE 3.45060 25.00
  """

const ridge_csv = "marker,height_m,status\nNAMCHE,3440.00000,held\nBM-7/A,3443.25048,adjusted\n"

// It's longer than any that replaces it.
const old_csv = """
  marker,height_m,status
  OLD1,1.00000,adjusted
  OLD2,2.00000,adjusted
  OLD3,3.00000,adjusted
  OLD4,4.00000,adjusted
  OLD5,5.00000,adjusted
  OLD6,6.00000,adjusted

  """

test "adjust saves the heights that it prints, by length or by setups" with scenarios {
  with_tool(() => {
    pack_book(ridge)
    by_length = """
      Adjusted heights
        marker    height m  status
        NAMCHE  3440.00000  held
        BM-7/A  3443.25048  adjusted

      Corrections
        stretch  from    to        rise m  correction mm  use
        1        NAMCHE  BM-7/A  +3.25000          +0.48  used
        2        BM-7/A  NAMCHE  -3.25060          +0.12  used

      Fit
        1.20 mm in 1 km, with 1 spare

      Remeasure
        none

      """
    expect run_command("adjust book --csv heights.csv") == CommandResult { stdout: by_length }
    expect read_file("heights.csv") == ridge_csv

    by_setups = """
      Adjusted heights
        marker    height m  status
        NAMCHE  3440.00000  held
        BM-7/A  3443.25040  adjusted

      Corrections
        stretch  from    to        rise m  correction mm  use
        1        NAMCHE  BM-7/A  +3.25000          +0.40  used
        2        BM-7/A  NAMCHE  -3.25060          +0.20  used

      Fit
        0.35 mm in 1 setup, with 1 spare

      Remeasure
        none

      """
    expect run_command("adjust book --by-setups --csv heights.csv")
      == CommandResult { stdout: by_setups }
    expect read_file("heights.csv") == ridge_csv.replace("3443.25048", "3443.25040")
  })
}

test "the CSV has just the printed markers, heights and statuses, in their order" (
  work: CarefulSurvey,
  blunder: (u8, i16)?,
  weighting: Weighting,
) {
  book = book_of(walks_with(work, blunder), work.known())
  found = Survey.of(book, usual)
  adjusted = Adjustment.of(found.network, found.trusts(), weighting)
  var expected = "marker,height_m,status\n"
  for row in rows_of(render_adjusted(found, adjusted), "Adjusted heights") {
    height = if row[2] == "unknown" { "" } else { row[1] }
    expected += "{row[0]},{height},{row[2]}\n"
  }

  expect render(found.network, adjusted) == expected
}

test "old saved heights are replaced, even when there's something to remeasure" with scenarios {
  with_tool(() => {
    pack_book("""
      day 2026-10-21
      known PIER 0.25000
      setup
      back 1 PIER 1.00000 40.00
      fore 2 SLUICE 1.25500 40.00
      setup
      back 3 SLUICE 1.30000 40.00
      fore 4 PIER 1.04500 40.00
      setup
      back 5 PIER 1.80000 30.00
      fore 6 GAUGE 0.60000 30.00
      setup
      back 7 HUT 1.50000 25.00
      fore 8 WELL 1.10000 25.00
      """)

    write_file("heights.csv", each(old_csv, "", "marker,height_m,status", spreadsheet_csv))
    stdout = """
      Adjusted heights
        marker  height m  status
        PIER     0.25000  held
        SLUICE  -0.00500  adjusted
        GAUGE    1.45000  unchecked
        HUT            -  unknown
        WELL           -  unknown

      Corrections
        stretch  from    to        rise m  correction mm  use
        1        PIER    SLUICE  -0.25500           0.00  used
        2        SLUICE  PIER    +0.25500           0.00  used
        3        PIER    GAUGE   +1.20000           0.00  used
        4        HUT     WELL    +0.40000              -  left out

      Fit
        0.00 mm in 1 km, with 1 spare

      Remeasure
        stretch 3, PIER to GAUGE on 2026-10-21
          no loop checks it
        stretch 4, HUT to WELL on 2026-10-21
          no loop checks it
        stretch 4 and those joined to it
          no route to a known height

      """
    expect run_command("adjust book --csv heights.csv") == CommandResult { exit_code: 1, stdout }

    saved = """
      marker,height_m,status
      PIER,0.25000,held
      SLUICE,-0.00500,adjusted
      GAUGE,1.45000,unchecked
      HUT,,unknown
      WELL,,unknown

      """
    expect read_file("heights.csv") == saved
  })
}

test "no command but adjust takes --csv" with scenarios {
  with_tool(() => {
    pack_book(ridge)
    command = each("report book", "dump book", "pack in -o another")
    expect run_command("{command} --csv heights.csv").exit_code == 2
    expect read_file("heights.csv") is none
  })
}

test "if adjust refuses its input, the CSV file is neither made nor changed" with scenarios {
  with_tool(() => {
    pack_book("""
      day 2026-10-22
      setup
      back 1 A 1.50000 30.00
      fore 2 B 1.00000 30.00
      setup
      back 3 B 1.00000 30.00
      fore 4 A 1.50000 30.00
      """)

    write_file("contradictory", Packed.encode(transcript.parse("{one_setup}cancel 3")))
    whole = Packed.encode(transcript.parse(ridge))
    write_file("cut", whole[..whole.size - 5])
    write_file("heights.csv", old_csv)
    name = each("book", "contradictory", "cut", "in", "missing")
    refused = run_command("adjust {name}")
    expect refused.exit_code == 2
    expect run_command("adjust {name} --csv heights.csv") == refused
    expect run_command("adjust {name} --csv new.csv") == refused
    expect read_file("heights.csv") == old_csv and read_file("new.csv") is none
  })
}

test "the heights never replace a book, be it their own, another or a damaged one" with scenarios {
  with_tool(() => {
    pack_book(ridge)
    another = Packed.encode(transcript.parse(one_setup))
    write_file("another.csv", another)
    write_file("cut", another[..another.size - 5])
    write_file("header", another[..4])
    name = each("book", "./book", "another.csv", "cut", "header")
    before = read_file_bytes(name.trim_prefix("./")) else panic("it was just written")
    expect run_command("adjust book --csv {name}")
      == save_failure("{name}: this is a level book, so it isn't replaced")
    expect read_file_bytes(name.trim_prefix("./")) == before
  })
}

test "the heights never replace the field notes, or a book whose first byte is damaged"
    with scenarios {
  with_tool(() => {
    pack_book(triangle)
    write_file("hurt.lvb", "XVB1K\u{1a}\u{4}\u{c}\u{11}\u{5}LUKLA\u{1a}%Mu")
    name = each("text", "hurt.lvb")
    before = read_file_bytes(name)
    result = run_command("adjust book --csv {name}")
    expect read_file_bytes(name) == before
    expect result
      == save_failure("{name}: this isn't a file of saved heights, so it isn't replaced")
  })
}

test "the heights never replace a file that's only nearly empty, or nearly headed as they are"
    with scenarios {
  with_tool(() => {
    pack_book(ridge)
    near_misses = [
      "LVB",
      "\n",
      "\u{feff}",
      "marker,height_m,statu",
      "\n{old_csv}",
      "\u{feff}{spreadsheet_csv}",
      old_csv.upper_ascii(),
    ]
    contents = each(near_misses)
    write_file("heights.csv", contents)
    expect run_command("adjust book --csv heights.csv")
      == save_failure("heights.csv: this isn't a file of saved heights, so it isn't replaced")
    expect read_file("heights.csv") == contents
  })
}

test "a file that can't be read isn't replaced, since it might be a book" with scenarios {
  with_tool(() => {
    pack_book(ridge)
    write_file("heights.csv", old_csv)
    scenarios.main_host().edit_disk(disk => disk.denied = ["heights.csv"])
    expect run_command("adjust book --csv heights.csv")
      == save_failure("heights.csv: access is denied")
    expect read_file("heights.csv") == old_csv
  })
}

test "a CSV file that can't be saved is named, and nothing else is printed" with scenarios {
  with_tool(() => {
    pack_book(ridge)
    expect run_command("adjust book --csv nowhere/heights.csv")
      == save_failure("nowhere/heights.csv: no such file or folder")
    expect run_command("dump nowhere") == refusal("nowhere: no such file or folder")

    write_file("office/heights.csv", old_csv)
    expect run_command("adjust book --csv office") == save_failure("office: it's a folder")
  })
}

test "whatever fails, the CSV file is the whole old one or the whole new one" with scenarios {
  with_tool(() => {
    pack_book(ridge)
    if each(true, false) { write_file("heights.csv", old_csv) }
    check_all_or_nothing("adjust book --csv heights.csv")
  })
}

test "a full or failing disk leaves the old CSV file, and nothing is printed" with scenarios {
  with_tool(() => {
    pack_book(ridge)
    write_file("heights.csv", old_csv)
    scenarios.set_disk_fault(each(:full, :error))
    result = run_command("adjust book --csv heights.csv")
    expect result.exit_code == 3 and result.stdout == "" and result.stderr.contains("heights.csv")
    expect read_file("heights.csv") == old_csv
  })
}

test "two adjusts that save to one name take turns" with scenarios {
  with_tool(() => {
    pack_book(ridge)
    if each(true, false) { write_file("heights.csv", old_csv) }
    check_concurrent("adjust book --csv heights.csv", "adjust book --by-setups --csv heights.csv")
  })
}

test "a book that's packed while the heights are being saved isn't overwritten" with scenarios {
  with_tool(() => {
    pack_book(ridge)
    (saving, packing) = ("adjust book --csv taken", "pack in -o taken")
    if each(true, false) {
      check_concurrent(saving, packing)
    } else {
      check_concurrent(packing, saving)
    }
  })
}
