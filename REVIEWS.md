# Reviews

## 2027-01-09, at 6d62b18
**No bug was found.**

### What was tried
All of it was on the built program.
- 8,000 generated books, each also with some stretches walked the other way. They had canceled sightings and setups, zero distances, tied routes, several known heights and up to three bad readings. Shortest loops, rule 5, adjusted heights (in exact fractions), their statuses and the CSV file all agreed with a separate model.
- Odd dates, numbers, names, line endings and options. The sample book cut at every byte, changed at every byte, and joined to itself. `dump` piped into `pack`.
- `--csv` to a book, links, a pipe, devices, a folder, long and non-ASCII names, with a full or closed output, and in 30 runs at once.
- About 30 large networks, of up to five million setups (5 s). Two unlikely shapes take time that grows with the square of their size: 20,000 markers each tied to the same two bases (9 s), and a ladder of 50,000 markers with every distance 0 (30 s or more).

### Gaps for the owner to decide
README.md or NOTES.md allows each of these, but it could hurt a user. Each was tried, and the worst is first. In all of them A is known, at 100 m.

1. **Runs that disagree can pass, depending on their order.** Three 500 m runs from A to B rise 1.0000, 1.0039 and 0.9961 m. The last two differ by 7.8 mm where 4 mm is allowed, yet there's nothing to remeasure, and the exit code is 0. With the first two exchanged, a loop misses and it's 1. Rule 5 says "any loop". Should every pair of runs be compared?
2. **A misspelled second known height is never checked.** With `known b 105` for B, and a run and return that put B at 101 m, the exit code is 0. `adjust` gives B as 101 m, `adjusted`, and b as 105 m, `held`. Spelled rightly, the 4 m miss would be listed. Should a known height that no stretch reaches get a warning?
3. **Two like errors put the blame on a good stretch.** A to B and A to D both read 20 mm too high, and B to C, D to C and A to C are right. Only A to C is listed. B, C and D are all 20 mm too high, and read `checked`, or `adjusted` with a fit of 0.00 mm. The exit code is 1, but the CSV file shows no sign of doubt. Should such heights have a status of their own?
4. **A canceled setup that wasn't done again drops out of the rise.** Three setups, A to ~T, ~T to ~T and ~T to B, each rise 1 m, and the middle one is canceled. B is given as 102 m, not 103 m. Remeasure says only "no loop checks it". Should it say that a stretch was joined across a canceled setup?
5. **`--csv` can destroy field records.** `adjust k.lvb --csv k.txt` replaces the text that the book was packed from, whose comments are then lost (the open question in NOTES.md). It also replaces a book whose first byte is damaged, though all of its records are intact. Should it replace only a file that's empty or begins with `marker,height_m,status`?
6. **A failed `dump` can pack as a sound book.** A dump whose output failed before its `cancel` lines exited with 3, but its text packed, and B's height came from a canceled setup. A book with a damaged header dumps as nothing, which packs as an empty book whose report exits with 0. Should a dump have a last line that `pack` looks for?
7. **A good run is left out with its bad return, even when a repeat shows which is bad.** A to B rises 1 m, and the return has two backsights 20 mm apart. Remeasure names the sighting that explains the miss, but `adjust` leaves out both runs, and B is `unknown` until that sighting is canceled. README.md says this happens if "nothing shows which is wrong". Should the repeat settle it?
8. **A spreadsheet may change a marker's name.** `007` and `-A1` are saved as printed, as the ticket asks, and may be read as a number and a formula. No spreadsheet was tried.

## 2027-01-09, a second review, at dd03d46
**No bug was found.**

### What was tried
All of it was on the built program, in places that the first review didn't name.
- 6,000 generated books, packed by a separate writer. They had repeats in any order, late cancellations, flawed setups, reused temporary names, days that come back, names such as `damaged` and `none`, the extremes of every field, and tolerances from 0 to 1000. Stretches, loop sums, the exact ends of each suspect's range, the sightings that are blamed, adjusted heights by both weightings, the fit and the exit codes all agreed with a separate model. Each book also dumped and packed to the same bytes.
- 3,000 small networks with two bad stretches, looking for a blunder that `adjust` still uses. 28 had a used correction of over 10 mm, which led to gap 10.
- 18 shapes of network, each of about 100,000 setups or more, in four states: sound, with a tenth of the stretches bad, with every repeat in dispute, and with sights from 1 cm to 655 m. None panicked, and the slowest took 6 s.
- A book read from a pipe, a 47 MB book cut short, and a 5 GB file that isn't a book. A book overwritten during a run, and the C sandbox paused for 70 s or killed. The kill stops the program with 101, and leaves the old CSV file.
- `--csv` to a file that's locked, hard-linked or also standard output, and with a missing or odd value. Running through a link, with closed streams, with no environment, and from a deleted folder.

### More gaps for the owner to decide
README.md or NOTES.md allows each of these too. They're numbered on from the first review's, and the worst is first.

9. **A steady drift along a line that's run both ways passes.** M0 is known, at 100 m. Fifty 1 km stretches to M50 each rise 1.000 m, and each return falls 1.005 m. Every pair is within its 5.65 mm, so there's nothing to remeasure, and the exit code is 0. But the whole way out and back misses by 250 mm where 40 mm is allowed, and that loop isn't listed. `report` gives M50 as 150.000 m, `checked`, and `adjust` as 150.125 m, with a fit of 3.54 mm. Knowing M50 as 150 m doesn't show it either, unless the returns come first in the book, when the exit code is 1. Gap 1 has the same cause, but here the miss grows with the line. Should the whole out-and-back be tested?
10. **If a run and its return share an error, `adjust` uses a loop that misses.** A is known, at 100 m. Each side of a triangle, 500 m long, is run and then returned. A to B rises 1.1 m both ways, though it's really 1 m, as when the staff stood on the wrong bolt at B for that pair. B to C rises 1 m, and C to A falls 2 m. The three outward runs miss by 100 mm where 4.89 mm is allowed, and are listed and left out. The three returns miss by just as much, but aren't listed. So `report` gives B as 101.10000 m, `checked`, and `adjust` gives B as 101.06667 m and C as 102.03333 m, both `adjusted`, where 101 and 102 are right. The exit code is 1 and the fit is 81.65 mm, but the CSV file shows no sign of doubt. Should a return be in doubt along with a run that it agrees with, or should `adjust` test the loops that remain?
11. **One bad tie to a second known height blanks every height.** A is known at 100 m and C at 102 m. A to B rises 1 m, and its return agrees. A single run from B to C rises 1.02 m. That run and both known heights are listed, so `adjust` holds nothing, and `--csv` replaces the last evening's heights with `A,,unknown`, `B,,unknown` and `C,,unknown`. The exit code is 1. Should there be a way to say that a known height is beyond doubt?
