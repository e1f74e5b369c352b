Adjusted heights
  marker     height m  status
  LUKLA    2860.00000  held
  CHORTEN  2864.04167  adjusted
  BRIDGE   2866.49514  adjusted
  GOMPA    2867.60681  adjusted
  RIDGE    2870.21415  unchecked

Corrections
  stretch  from     to         rise m  correction mm  use
  1        LUKLA    CHORTEN  +4.04154          +0.13  used
  2        CHORTEN  BRIDGE   +2.45342          +0.05  used
  3        BRIDGE   LUKLA    -6.50464          +9.50  left out
  4        BRIDGE   GOMPA    +1.11162          +0.05  used
  5        GOMPA    LUKLA    -7.60699          +0.18  used
  6        GOMPA    RIDGE    +2.60734           0.00  used

Fit
  0.81 mm in 1 km, with 1 spare

Remeasure
  stretch 3, BRIDGE to LUKLA on 2026-10-12
    its loops would close if its rise were 7.84 to 11.23 mm higher
    setup 4: foresights 10 and 11 differ by 20.00 mm, and sighting 11 would explain the miss
  stretch 6, GOMPA to RIDGE on 2026-10-13
    no loop checks it
  setup 10, RIDGE to ~T2 on 2026-10-13 (not used)
    ~T2 is temporary, and no usable setup just after it that day goes on from there
  setup 11, ~T2 to SUMMIT on 2026-10-14 (not used)
    ~T2 is temporary, and no usable setup just before it that day leads there
