Heights
  marker     height m  status     source
  LUKLA    2860.00000  given      known height
  CHORTEN  2864.04154  checked    stretch 1 from LUKLA
  BRIDGE   2866.49496  checked    stretch 2 from CHORTEN
  GOMPA    2867.60699  checked    stretch 5 from LUKLA
  RIDGE    2870.21433  unchecked  stretch 6 from GOMPA

Stretches
  stretch  day         from     to       setups  length m    rise m
  1        2026-10-12  LUKLA    CHORTEN  1-2        80.15  +4.04154
  2        2026-10-12  CHORTEN  BRIDGE   3          32.85  +2.45342
  3        2026-10-12  BRIDGE   LUKLA    4-5        99.55  -6.50464
  4        2026-10-13  BRIDGE   GOMPA    6          28.65  +1.11162
  5        2026-10-13  GOMPA    LUKLA    7-8       112.25  -7.60699
  6        2026-10-13  GOMPA    RIDGE    9          25.45  +2.60734

Loops
  loop  length m  miss mm  allowed mm  result  route [stretch]
  1       212.55    -9.68        1.84  MISSES  LUKLA [1] CHORTEN [2] BRIDGE [3] LUKLA
  2       240.45    +9.27        1.96  MISSES  LUKLA [3] BRIDGE [4] GOMPA [5] LUKLA

Remeasure
  stretch 3, BRIDGE to LUKLA on 2026-10-12
    its loops would close if its rise were 7.84 to 11.23 mm higher
    setup 4: foresights 10 and 11 differ by 20.00 mm, and sighting 11 would explain the miss
  stretch 6, GOMPA to RIDGE on 2026-10-13
    no loop checks it
  setup 10, RIDGE to ~T2 on 2026-10-13 (not used)
    ~T2 is temporary, and no usable setup just after it that day goes on from there
  setup 11, ~T2 to SUMMIT on 2026-10-14 (not used)
    ~T2 is temporary, and no usable setup just before it that day leads there
