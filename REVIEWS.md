# Reviews

## 2027-01-09, at 6d62b18
**No bug was found.**

### What was tried
All of it was on the built program.
- 8,000 generated books, each also with some stretches walked the other way. They had canceled sightings and setups, zero distances, tied routes, several known heights and up to three bad readings. Shortest loops, rule 5, adjusted heights (in exact fractions), their statuses and the CSV file all agreed with a separate model.
- Odd dates, numbers, names, line endings and options. The sample book cut at every byte, changed at every byte, and joined to itself. `dump` piped into `pack`.
- `--csv` to a book, links, a pipe, devices, a folder, long and non-ASCII names, with a full or closed output, and in 30 runs at once.
- About 30 large networks, of up to five million setups (5 s). Two unlikely shapes take time that grows with the square of their size: 20,000 markers each tied to the same two bases (9 s), and a ladder of 50,000 markers with every distance 0 (30 s or more).

### Gaps for the owner to decide
README.md or NOTES.md allows each of these, but it could hurt a user. Each was tried, and the worst is first. In all of them A is known, at 100 m.

1. **Runs that disagree can pass, depending on their order.** Three 500 m runs from A to B rise 1.0000, 1.0039 and 0.9961 m. The last two differ by 7.8 mm where 4 mm is allowed, yet there's nothing to remeasure, and the exit code is 0. With the first two exchanged, a loop misses and it's 1. Rule 5 says "any loop". Should every pair of runs be compared?
2. **A misspelled second known height is never checked.** With `known b 105` for B, and a run and return that put B at 101 m, the exit code is 0. `adjust` gives B as 101 m, `adjusted`, and b as 105 m, `held`. Spelled rightly, the 4 m miss would be listed. Should a known height that no stretch reaches get a warning?
3. **Two like errors put the blame on a good stretch.** A to B and A to D both read 20 mm too high, and B to C, D to C and A to C are right. Only A to C is listed. B, C and D are all 20 mm too high, and read `checked`, or `adjusted` with a fit of 0.00 mm. The exit code is 1, but the CSV file shows no sign of doubt. Should such heights have a status of their own?
4. **A canceled setup that wasn't done again drops out of the rise.** Three setups, A to ~T, ~T to ~T and ~T to B, each rise 1 m, and the middle one is canceled. B is given as 102 m, not 103 m. Remeasure says only "no loop checks it". Should it say that a stretch was joined across a canceled setup?
5. **`--csv` can destroy field records.** `adjust k.lvb --csv k.txt` replaces the text that the book was packed from, whose comments are then lost (the open question in NOTES.md). It also replaces a book whose first byte is damaged, though all of its records are intact. Should it replace only a file that's empty or begins with `marker,height_m,status`?
6. **A failed `dump` can pack as a sound book.** A dump whose output failed before its `cancel` lines exited with 3, but its text packed, and B's height came from a canceled setup. A book with a damaged header dumps as nothing, which packs as an empty book whose report exits with 0. Should a dump have a last line that `pack` looks for?
7. **A good run is left out with its bad return, even when a repeat shows which is bad.** A to B rises 1 m, and the return has two backsights 20 mm apart. Remeasure names the sighting that explains the miss, but `adjust` leaves out both runs, and B is `unknown` until that sighting is canceled. README.md says this happens if "nothing shows which is wrong". Should the repeat settle it?
8. **A spreadsheet may change a marker's name.** `007` and `-A1` are saved as printed, as the ticket asks, and may be read as a number and a formula. No spreadsheet was tried.
