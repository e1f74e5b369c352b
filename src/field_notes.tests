// Texts that the tests of several subjects give to the command.

pub const one_setup =
  "day 2026-10-12\nknown A 2860.00000\nsetup\nback 1 A 2.00000 20.00\nfore 2 B 0.50000 20.00\n"

pub const there_and_back = """
  setup
  back 1 LUKLA 1.50000 20.00
  fore 2 CHORTEN 0.50000 20.00
  setup
  back 3 CHORTEN 0.60000 20.00
  fore 4 LUKLA 1.60020 20.00
  """

// Each side is run both ways, and stretches 1 and 2 share an error.
pub const triangle = """
  # The staff may have stood on the wrong bolt at B in the morning.
  day 2026-10-24
  known A 100.00000
  setup
  back 1 A 1.60000 250.00
  fore 2 B 0.50000 250.00
  setup
  back 3 B 0.50000 125.00
  fore 4 ~T1 1.00000 125.00
  setup
  back 5 ~T1 0.90000 125.00
  fore 6 A 1.50000 125.00
  setup
  back 7 B 1.50000 250.00
  fore 8 C 0.50000 250.00
  setup
  back 9 C 0.50000 125.00
  fore 10 ~T1 1.00000 125.00
  setup
  back 11 ~T1 1.00000 125.00
  fore 12 B 1.50000 125.00
  setup
  back 13 C 0.40000 250.00
  fore 14 A 2.40000 250.00
  setup
  back 15 A 1.50000 125.00
  fore 16 ~T1 0.50000 125.00
  setup
  back 17 ~T1 1.70000 125.00
  fore 18 C 0.70000 125.00
  setup
  back 19 A 1.50000 50.00
  fore 20 D 1.00000 50.00
  setup
  back 21 D 1.00000 50.00
  fore 22 A 1.50040 50.00
  """

// Each return is 3 mm off, the last was walked outward, and `m4` should be `M4`.
pub const drifting_line = """
  day 2026-10-25
  known M0 100.00000
  known m4 108.00000
  setup
  back 1 M0 1.50000 250.00
  fore 2 M1 0.50000 250.00
  setup
  back 3 M1 1.50000 250.00
  fore 4 M2 0.50000 250.00
  setup
  back 5 M2 1.50000 250.00
  fore 6 M3 0.50000 250.00
  setup
  back 7 M3 1.50000 250.00
  fore 8 M4 0.50000 250.00
  setup
  back 9 M4 0.50000 250.00
  fore 10 M3 1.50300 250.00
  setup
  back 11 M3 0.50000 250.00
  fore 12 M2 1.50300 250.00
  setup
  back 13 M2 0.50000 250.00
  fore 14 M1 1.50300 250.00
  setup
  back 15 M0 1.50300 250.00
  fore 16 M1 0.50000 250.00
  """

// Saved heights, as a spreadsheet might write them back.
pub const spreadsheet_csv = "\u{feff}marker,height_m,status\r\nOLD1,1.00000,adjusted\r\n"

// It has a misread repeat, a setup that was done again, a run left overnight and half a setup.
pub const to_the_pass = """
  # From the lodge to the pass
  day 2026-11-02
  known A 100
  known C 103
  setup
  back 1 A 1.5 250
  fore 2 B 0.5 250
  setup
  back 3 B 0.5 250
  back 4 B 0.52 250   # read again
  fore 5 A 1.5 250

  setup
  back 6 B 1.5 125
  fore 7 ~T 0.5 125
  setup
  back 8 ~T 9 125
  cancel 8
  setup
  back 9 ~T 1.5 125
  fore 10 C 0.499 125
  setup
  back 11 C 1.2 20
  fore 12 ~T 0.7 20
  day 2026-11-03
  setup
  back 13 ~T 1.1 20
  fore 14 D 0.6 20
  setup
  back 15 D 1 20

  """

// Remeasure, as both `report` and `adjust` print it for that book.
pub const pass_remeasure = """
  Remeasure
    stretch 2, B to A on 2026-11-02
      its loops would close if its rise were 6.00 to 14.00 mm lower
      setup 2: backsights 3 and 4 differ by 20.00 mm, and sighting 4 would explain the miss
    setup 6, C to ~T on 2026-11-02 (not used)
      ~T is temporary, and no usable setup just after it that day goes on from there
    setup 7, ~T to D on 2026-11-03 (not used)
      ~T is temporary, and no usable setup just before it that day leads there
    setup 8 on 2026-11-03 (not used)
      it has no foresight

  """

pub const number_used_twice = "day 2026-11-04\nsetup\nback 1 A 1.5 20\nfore 1 B 0.5 20\n"
