# A made-up survey above Lukla. Sighting 11 was misread by 2 cm.
day 2026-10-12
known LUKLA 2860.00000

setup
back 1 LUKLA 2.71204 21.40
fore 2 ~T1 0.41873 20.90
setup
back 3 ~T1 2.65530 18.75
back 4 ~T1 2.65538 18.75      # A repeat that agrees.
fore 5 CHORTEN 0.92215 19.10  # The staff wasn't upright.
cancel 5
fore 6 CHORTEN 0.90711 19.10

setup
back 7 CHORTEN 2.80462 16.30
fore 8 BRIDGE 0.35120 16.55

setup
back 9 BRIDGE 0.30215 24.10
fore 10 ~T1 3.61040 23.80     # A new point, with an old name.
fore 11 ~T1 3.63040 23.80
setup
back 12 ~T1 0.44902 26.00
fore 13 LUKLA 3.63541 25.65

day 2026-10-13

setup
back 14 BRIDGE 2.91377 14.20
fore 15 GOMPA 1.80215 14.45

setup
back 16 GOMPA 0.15530 27.35
fore 17 ~T1 3.94112 27.00
setup
back 18 ~T1 0.12004 29.10
fore 19 LUKLA 3.94121 28.80

setup
back 20 GOMPA 2.88140 12.60
fore 21 RIDGE 0.27406 12.85

setup
back 22 RIDGE 2.74418 11.90
fore 23 ~T2 0.33902 12.05

day 2026-10-14

setup
back 24 ~T2 2.60977 10.40     # Nothing shows that this is yesterday's point.
fore 25 SUMMIT 0.52130 10.15
