# Notes

## Open questions
- Should `adjust --csv` spare saved heights to which I've added columns or rows? They still begin with `marker,height_m,status`, so for now they're replaced.

## Rules that must always hold
1. A measured height difference is the exact sum of its setups, in whole instrument units.
2. Reversing a stretch only changes its sign.
3. A canceled sighting never affects a height.
4. Temporary markers from different days are never joined.
5. If one bad reading is enough to make any loop miss, its stretch is among those that I'm told to remeasure.
6. A book that's damaged or cut short never gives heights.
7. A book is never overwritten.
8. What `dump` prints from a damaged book never packs as it stands, and what it prints from a sound book always packs to the same records. This doesn't cover a dump that prints nothing, or can't write all of its text.
9. If my book has a known height and the exit code is 0, every marker under Heights or Adjusted heights has a height.
10. The corrected rises close every loop exactly, and no held height moves.
11. A stretch that's left out, or a known height that isn't held, never pulls an adjusted height toward itself.
12. Walking a stretch the other way changes no adjusted height, even one that's halfway.
13. The file that `adjust --csv` saves has exactly the markers, heights and statuses that are printed.
14. Whatever fails, I have the whole old CSV file or the whole new one, never a part or a mixture.
15. The stretches and known heights that aren't in doubt, reported alone, show no loop that misses.
16. `--csv` never changes a file that's neither empty nor headed as saved heights are.
17. Reversing a stretch changes neither what's in doubt nor which lines are listed.

## Other rules
- The packed format is the one that c/level_records.h defines, with heights in units of 0.01 mm. It and the default tolerances in README.md are settled.
- Temporary markers are joined only from one setup's foresight to the next setup's backsight, since a missed join is reported and a false one gives a wrong height. So a junction or an overnight stop needs a permanent marker.
- One setup that's canceled whole is taken as done again, and two in a row end the run, even if both were done again.
- A height in `report` is the exact sum along one route. No loop's miss is spread over it.
- A height in `adjust` is that of least squares, rounded once to 0.01 mm. One that's exactly halfway is rounded up, and one that's less than 0.001 mm short of halfway may be.
- `adjust` leaves out the stretches that Remeasure lists for a missed loop or for repeats that differ, and holds the known heights that it doesn't list.
- A stretch's weight in `adjust` is one over its length, which counts as at least 1 m. With `--by-setups` it's one over its setups, not counting any that's canceled whole.
- `adjust` refuses a book with no known height. A book whose known heights are all listed under Remeasure isn't refused, and all of its markers are `unknown`.
- `adjust --csv` refuses a FILE that has only a byte-order mark or a blank line, since that isn't empty. It also refuses one that's there but can't be read.
- `adjust --csv` saves FILE before it prints. If the printing then fails, the exit code is 3, and FILE is the new one.
- A height stays `checked` when one error elsewhere explains its missed loops. So two like errors in neighboring loops can put the blame on the stretch between them, and the wrong heights read `checked` until that's remeasured.
- A loop that's drawn without the suspects is listed only if it misses. What it blames gets no range, even if one error would explain it.
- Until something is in doubt, only the listed loops and the lines are tested. Of three runs of one stretch that read 0, +3.9 and -3.9 mm, where 4 mm is allowed, each of the last two is compared with the first, and all pass.
- A stretch from a marker back to itself ends a line there. A run that isn't used ends none, since it isn't a stretch.
- Setups are numbered from 1 through the book, including canceled ones. A record's number in a message is its line in `dump`.
- The median of an even number of repeats is midway between the middle two, rounded toward zero to a whole unit. Nothing else in a measured rise is rounded.
- A stretch is listed when its repeats disagree, even if the median outvotes the bad one. Canceling that sighting settles it.
- A `setup` record with no sightings counts as a setup that's canceled whole.
- A setup that lacks a side, or names two markers on one side, isn't used and ends its run.
- A run that doesn't begin and end on permanent markers isn't used, and a marker that only such runs reach isn't under Heights.
- Not every loop that could be drawn is listed. Each stretch that joins connected markers makes one, with the earlier route of fewest setups, and known heights count as coming after all the stretches. Then, if a stretch or known height could be on a shorter loop than any of those, its shortest is added.
- A length is the sum of the sight distances. A miss or a spread that equals its allowance passes.
- In `report`, a height's route has the fewest doubtful stretches or known heights, and then the fewest setups. So a known height that the loops single out as wrong gives way to a leveled one.
- Of routes that are equally good, for a loop or a height, the choice never depends on which way a stretch was walked.
- Stretches with no route to a known height keep their own entries under Remeasure, beside their group's. Groups come lowest number first, and a known height that no stretch reaches gets no entry.
- The warnings of known heights that no stretch reaches come just before the tables, so they're given even if the printing then fails. A stretch in doubt still reaches its markers, and a run that isn't used reaches none.
- `report` and `adjust` refuse a book that has a setup before any day, a sighting with no setup since the last day record, a reused sighting number, a cancellation of no earlier sighting, or two different known heights for a marker. `pack` and `dump` don't, so that such a book can be mended.
- Canceling twice and repeating a day record between setups are harmless, and days needn't be in order.
- `pack` refuses a text whose lines are parted by anything but LF or CR LF, such as a lone CR.
- `pack` reports a text's first `damaged` line ahead of any other mistake in it.
