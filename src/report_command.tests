// `report`, from its command line to its output and exit code.
import server/scenarios { CommandResult, run_command }
import ./field_notes { number_used_twice, one_setup, pass_remeasure, there_and_back, to_the_pass }
import ./main { pack_book, refusal, unreached_warning, with_tool }

const sample_text: [u8] = embed "../sample/khumbu.txt"
const sample_report: [u8] = embed "../sample/khumbu.report"

test "the sample's report names its bad sighting" with scenarios {
  with_tool(() => {
    pack_book(sample_text)
    expect run_command("report book")
      == CommandResult { exit_code: 1, stdout: sample_report.utf8_lossy() }
  })
}

test "each tolerance is given in millimeters" with scenarios {
  with_tool(() => {
    // The loop is 1 km long and misses by 5 mm, and the repeats differ by 1 mm.
    pack_book("{one_setup}setup\nback 3 B 0.5055 480\nback 4 B 0.5045 480\nfore 5 A 2 480")
    expect run_command("report book --loop-tolerance 5 --repeat-tolerance 1").exit_code == 0
    expect run_command("report book --loop-tolerance 4.99 --repeat-tolerance 1").exit_code == 1
    expect run_command("report book --loop-tolerance 5 --repeat-tolerance 0.99").exit_code == 1
    expect run_command("report book --loop-tolerance=-1").exit_code == 2
  })
}

test "a book that contradicts itself gets no report" with scenarios {
  with_tool(() => {
    pack_book("{one_setup}cancel 3")
    expect run_command("report book")
      == refusal("book: record 6: no earlier sighting has the number that's canceled")
  })
}

test "a survey whose known height is misspelled doesn't pass" with scenarios {
  with_tool(() => {
    pack_book("day 2026-10-12\nknown LUKAL 2860.00000\n{there_and_back}")
    stdout = """
      Heights
        marker     height m  status   source
        LUKLA             -  unknown  no route to a known height
        CHORTEN           -  unknown  no route to a known height
        LUKAL    2860.00000  given    known height

      Stretches
        stretch  day         from     to       setups  length m    rise m
        1        2026-10-12  LUKLA    CHORTEN  1          40.00  +1.00000
        2        2026-10-12  CHORTEN  LUKLA    2          40.00  -1.00020

      Loops
        loop  length m  miss mm  allowed mm  result  route [stretch]
        1        80.00    -0.20        1.13  closes  LUKLA [1] CHORTEN [2] LUKLA

      Remeasure
        stretch 1 and those joined to it
          no route to a known height

      """
    expect run_command("report book")
      == CommandResult { exit_code: 1, stdout, stderr: unreached_warning("LUKAL") }
  })
}

test "a crew with no known height may just check its loops" with scenarios {
  with_tool(() => {
    pack_book("day 2026-10-12\n{there_and_back}")
    result = run_command("report book")
    expect result.exit_code == 0 and result.stdout.ends_with("Remeasure\n  none\n")
    expect result.stdout.count("unknown  no route to a known height\n") == 2
  })
}

test "a repeat within its tolerance isn't named, though its stretch is still blamed"
    with scenarios {
  with_tool(() => {
    pack_book(to_the_pass)
    tables = """
      Heights
        marker   height m  status   source
        A       100.00000  given    known height
        B       101.00000  checked  stretch 1 from A
        C       103.00000  given    known height

      Stretches
        stretch  day         from  to  setups  length m    rise m
        1        2026-11-02  A     B   1         500.00  +1.00000
        2        2026-11-02  B     A   2         500.00  -0.99000
        3        2026-11-02  B     C   3-5       500.00  +2.00100

      Loops
        loop  length m  miss mm  allowed mm  result  route [stretch]
        1      1000.00   +10.00        4.00  MISSES  A [1] B [2] A
        2      1000.00    +1.00        4.00  closes  (datum) [known] A [1] B [3] C [known] (datum)


      """
    stdout = tables + pass_remeasure
    expect run_command("report book") == CommandResult { exit_code: 1, stdout }

    dispute =
      "    setup 2: backsights 3 and 4 differ by 20.00 mm, and sighting 4 would explain the miss\n"
    expect run_command("report book --repeat-tolerance 20")
      == CommandResult { exit_code: 1, stdout: stdout.replace(dispute, "") }
  })
}

test "a book that reuses a sighting's number packs, but gets no report" with scenarios {
  with_tool(() => {
    pack_book(number_used_twice)
    expect run_command("report book")
      == refusal("book: record 4: an earlier sighting has the same number")
  })
}
