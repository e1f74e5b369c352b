# Notes

## Rules that must always hold
1. A measured height difference is the exact sum of its setups, in whole instrument units.
2. Reversing a stretch only changes its sign. It changes no height, even an adjusted one that's exactly halfway. Nor does it change what's in doubt, which lines are listed, or which of two equally good routes is chosen for a loop or a height.
3. A canceled sighting never affects a height.
4. Temporary markers from different days are never joined.
5. If one bad reading is all that makes a tested loop miss, I'm told to remeasure its stretch, or its line if only that misses. The tested loops are those under Loops, each line's, and once something is in doubt, those of the rest. No others are tested. So three runs of one stretch that read 0, +3.9 and -3.9 mm all pass where 4 mm is allowed, since each of the last two is compared only with the first.
6. The stretches and known heights that aren't in doubt, reported alone, show no loop that misses.
7. If my book has a known height and the exit code is 0, every marker under Heights or Adjusted heights has a height.
8. The corrected rises close every loop exactly, and no held height moves.
9. A stretch that's left out, or a known height that isn't held, never pulls an adjusted height toward itself.
10. A book that's damaged or cut short never gives heights.
11. What `dump` prints from a damaged book never packs as it stands, and what it prints from a sound book always packs to the same records. This doesn't cover a dump that prints nothing, or can't write all of its text.
12. A book is never overwritten, and nor is any other file, unless it's given to `adjust --csv` and is empty or headed as saved heights are.
13. The file that `adjust --csv` saves has exactly the markers, heights and statuses that are printed.
14. Whatever fails, I have the whole old CSV file or the whole new one, never a part or a mixture.

## Other rules

### Records
- `report` and `adjust` refuse a book that has a setup before any day, a sighting with no setup since the last day record, a reused sighting number, a cancellation of no earlier sighting, or two different known heights for a marker. `pack` and `dump` don't, so that such a book can be mended.
- Canceling twice and repeating a day record between setups are harmless, and days needn't be in order.
- Setups are numbered from 1 through the book, including canceled ones. A record's number in a message is its line in `dump`.
- `pack` refuses a text whose lines are parted by anything but LF or CR LF, such as a lone CR.
- `pack` reports a text's first `damaged` line ahead of any other mistake in it.

### Setups and stretches
- The median of an even number of repeats is midway between the middle two, rounded toward zero to a whole unit. Nothing else in a measured rise is rounded.
- A stretch is listed when its repeats disagree, even if the median outvotes the bad one. Canceling that sighting settles it.
- A `setup` record with no sightings counts as a setup that's canceled whole. Two such setups in a row end the run even if both were done again, and `--by-setups` doesn't count them.
- A setup that lacks a side, or names two markers on one side, isn't used and ends its run.
- Temporary markers are joined only from one setup's foresight to the next setup's backsight, since a missed join is reported and a false one gives a wrong height. So a junction or an overnight stop needs a permanent marker.
- A run that doesn't begin and end on permanent markers isn't a stretch, and isn't used. It ends no line and reaches no known height, and a marker that only such runs reach isn't under Heights.

### Loops and lines
- Each stretch that joins connected markers makes a loop, with the earlier route of fewest setups, and known heights count as coming after all the stretches. Then, if a stretch or known height could be on a shorter loop than any of those, its shortest is added.
- A length is the sum of the sight distances. A miss or a spread that equals its allowance passes.
- What a test of the rest blames gets no range, even if one error would explain it.
- A stretch from a marker back to itself ends a line there.

### Heights
- In `report`, a height's route has the fewest doubtful stretches or known heights, and then the fewest setups. So a known height that the loops single out as wrong gives way to a leveled one.
- A height stays `checked` when one error elsewhere explains its missed loops. So two like errors in neighboring loops can put the blame on the stretch between them, and the wrong heights read `checked` until that's remeasured.
- A height in `adjust` is rounded once, to 0.01 mm. One that's exactly halfway is rounded up, and one that's less than 0.001 mm short of halfway may be.
- Stretches with no route to a known height keep their own entries under Remeasure, beside their group's. Groups come lowest number first.
- The warnings of known heights that no stretch reaches come just before the tables, so they're given even if the printing then fails. A stretch in doubt still reaches its markers.

### Saved heights
- `adjust --csv` refuses a FILE that has only a byte-order mark or a blank line, since that isn't empty. It also refuses one that's there but can't be read.
- `adjust --csv` saves FILE before it prints. If the printing then fails, the exit code is 3, and FILE is the new one.
