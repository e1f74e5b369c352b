// `adjust`, from its command line to its output and exit code. saved_heights.tests has --csv.
import server/scenarios { CommandResult, read_file_bytes, run_command, write_file }
import ./field_notes { one_setup, pass_remeasure, there_and_back, to_the_pass }
import ./main { pack_book, refusal, unreached_warning, with_tool }

test "adjust shares out each miss, by length or by setups" with scenarios {
  with_tool(() => {
    pack_book("""
      day 2026-10-12
      known A 100.00000
      known B 103.00000
      setup
      back 1 A 1.50000 50.00
      fore 2 J 0.50000 50.00
      setup
      back 3 J 1.80000 50.00
      fore 4 ~T 0.70000 50.00
      setup
      back 5 ~T 1.40000 100.00
      fore 6 B 0.90000 100.00
      fore 7 B 0.50120 100.00
      cancel 6
      setup
      back 8 J 2.00000 25.00
      fore 9 TOP 0.40000 25.00
      setup
      back 10 TOP 0.30000 75.00
      fore 11 J 1.90060 75.00
      """)

    by_length = """
      Adjusted heights
        marker   height m  status
        A       100.00000  held
        J       101.00030  adjusted
        B       103.00000  held
        TOP     102.60045  adjusted

      Corrections
        stretch  from  to     rise m  correction mm  use
        1        A     J    +1.00000          +0.30  used
        2        J     B    +1.99880          +0.90  used
        3        J     TOP  +1.60000          +0.15  used
        4        TOP   J    -1.60060          +0.45  used

      Fit
        1.64 mm in 1 km, with 2 spare

      Remeasure
        none

      """
    expect run_command("adjust book") == CommandResult { stdout: by_length }

    by_setups = """
      Adjusted heights
        marker   height m  status
        A       100.00000  held
        J       101.00040  adjusted
        B       103.00000  held
        TOP     102.60070  adjusted

      Corrections
        stretch  from  to     rise m  correction mm  use
        1        A     J    +1.00000          +0.40  used
        2        J     B    +1.99880          +0.80  used
        3        J     TOP  +1.60000          +0.30  used
        4        TOP   J    -1.60060          +0.30  used

      Fit
        0.57 mm in 1 setup, with 2 spare

      Remeasure
        none

      """
    expect run_command("adjust book --by-setups") == CommandResult { stdout: by_setups }
  })
}

test "adjust leaves out a blunder, and a stretch whose repeats differ" with scenarios {
  with_tool(() => {
    pack_book("""
      day 2026-10-12
      known A 100.00000
      setup
      back 1 A 1.50000 50.00
      fore 2 B 0.50000 50.00
      setup
      back 3 B 1.50000 50.00
      fore 4 C 0.50000 50.00
      setup
      back 5 C 0.50000 50.00
      fore 6 A 2.52000 50.00
      setup
      back 7 C 1.00000 50.00
      fore 8 D 1.50000 50.00
      setup
      back 9 D 0.50000 50.00
      fore 10 A 2.00080 50.00
      setup
      back 11 D 2.25000 20.00
      fore 12 E 0.25000 20.00
      setup
      back 13 E 2.00000 20.00
      fore 14 F 0.50000 20.00
      fore 15 F 0.51000 20.00
      """)

    adjusted = """
      Adjusted heights
        marker   height m  status
        A       100.00000  held
        B       101.00020  adjusted
        C       102.00040  adjusted
        D       101.50060  adjusted
        E       103.50060  unchecked
        F               -  unknown

      Corrections
        stretch  from  to    rise m  correction mm  use
        1        A     B   +1.00000          +0.20  used
        2        B     C   +1.00000          +0.20  used
        3        C     A   -2.02000         +19.60  left out
        4        C     D   -0.50000          +0.20  used
        5        D     A   -1.50080          +0.20  used
        6        D     E   +2.00000           0.00  used
        7        E     F   +1.49500              -  left out

      Fit
        1.26 mm in 1 km, with 1 spare

      Remeasure
        stretch 3, C to A on 2026-10-12
          its loops would close if its rise were 17.81 to 21.39 mm higher
        stretch 7, E to F on 2026-10-12
          no loop checks it
          setup 7: foresights 14 and 15 differ by 10.00 mm
        stretch 6, D to E on 2026-10-12
          no loop checks it

      """
    expect run_command("adjust book") == CommandResult { exit_code: 1, stdout: adjusted }
  })
}

test "adjust doesn't hold a known height that Remeasure lists" with scenarios {
  with_tool(() => {
    pack_book("""
      day 2026-10-12
      known A 100.00000
      known B 101.00000
      known C 102.03000
      known FAR 250.00000
      setup
      back 1 A 1.50000 50.00
      fore 2 B 0.49970 50.00
      setup
      back 3 B 1.50000 50.00
      fore 4 C 0.50000 50.00
      setup
      back 5 C 0.50000 50.00
      fore 6 A 2.50040 50.00
      setup
      back 7 C 1.20000 0.00
      fore 8 PIN 1.00000 0.00
      setup
      back 9 PIN 1.00000 4.50
      fore 10 C 1.20030 4.50
      """)

    usual = """
      Adjusted heights
        marker   height m  status
        A       100.00000  held
        B       101.00000  held
        C       102.00020  adjusted
        PIN     102.20023  adjusted
        FAR     250.00000  held

      Corrections
        stretch  from  to     rise m  correction mm  use
        1        A     B    +1.00030          -0.30  used
        2        B     C    +1.00000          +0.20  used
        3        C     A    -2.00040          +0.20  used
        4        C     PIN  +0.20000          +0.03  used
        5        PIN   C    -0.20030          +0.27  used

      Fit
        1.89 mm in 1 km, with 3 spare

      Remeasure
        the known height of C
          its loops would close if it were 28.74 to 30.86 mm lower

      """
    expect run_command("adjust book")
      == CommandResult { exit_code: 1, stdout: usual, stderr: unreached_warning("FAR") }

    lenient = """
      Adjusted heights
        marker   height m  status
        A       100.00000  held
        B       101.00000  held
        C       102.03000  held
        PIN     102.23003  adjusted
        FAR     250.00000  held

      Corrections
        stretch  from  to     rise m  correction mm  use
        1        A     B    +1.00030          -0.30  used
        2        B     C    +1.00000         +30.00  used
        3        C     A    -2.00040         -29.60  used
        4        C     PIN  +0.20000          +0.03  used
        5        PIN   C    -0.20030          +0.27  used

      Fit
        66.65 mm in 1 km, with 4 spare

      Remeasure
        none

      """
    expect run_command("adjust book --loop-tolerance 200")
      == CommandResult { stdout: lenient, stderr: unreached_warning("FAR") }
  })
}

test "adjust takes the repeat tolerance, and doesn't count a canceled setup" with scenarios {
  with_tool(() => {
    home = "setup; back 3 B 0.501 9; back 4 B 0.5 9; fore 5 ~T 1 9; setup; back 6 ~T 7 9; cancel 6"
    pack_book("{one_setup}{home}; setup; back 7 ~T 1 9; fore 8 A 2 9".replace(";", "\n"))
    strict = run_command("adjust book --by-setups")
    expect strict.exit_code == 1 and strict.stdout.contains("2861.50000  unchecked\n")
    lenient = run_command("adjust book --by-setups --repeat-tolerance 1")
    expect lenient.exit_code == 0 and lenient.stdout.contains("2861.49983  adjusted\n")
  })
}

test "adjust keeps a run whose return is bad, if another loop shows which is which" with scenarios {
  with_tool(() => {
    pack_book(to_the_pass)
    tables = """
      Adjusted heights
        marker   height m  status
        A       100.00000  held
        B       100.99967  adjusted
        C       103.00000  held

      Corrections
        stretch  from  to    rise m  correction mm  use
        1        A     B   +1.00000          -0.33  used
        2        B     A   -0.99000          -9.67  left out
        3        B     C   +2.00100          -0.67  used

      Fit
        0.58 mm in 1 setup, with 1 spare


      """
    expect run_command("adjust book --by-setups")
      == CommandResult { exit_code: 1, stdout: tables + pass_remeasure }
  })
}

test "adjust refuses a book with no known height" with scenarios {
  with_tool(() => {
    pack_book(each("", "day 2026-10-12\n{there_and_back}"))
    expect run_command("adjust book") == refusal("book: there's no known height to adjust to")
  })
}

test "adjust refuses the books that report does" with scenarios {
  with_tool(() => {
    pack_book("{one_setup}cancel 3")
    whole = read_file_bytes("book") else panic("it was just packed")
    write_file("cut", whole[..whole.size - 7])
    name = each("book", "cut", "in", "missing")
    refused = run_command("adjust {name}")
    expect refused.exit_code == 2 and refused == run_command("report {name}")
  })
}
