# Notes

## Open questions
- **Does rule 8 cover a dump that prints nothing, or only part of its text?** We take it not to. A file without the whole four-byte header isn't a level book, even if it once was, so `dump` prints nothing. That empty text packs as an empty book, which gives no heights. And if `dump` can't write all of its text, as on a full disk, it says so and fails, but the part that was written lacks the `damaged` line and may pack. Only a mark at the top of the text would stop that.

## Rules that must always hold
1. A height difference is the exact sum of its setups, in whole instrument units.
2. Reversing a stretch only changes its sign.
3. A canceled sighting never affects a height.
4. Temporary markers from different days are never joined.
5. If one bad reading is enough to make any loop miss, its stretch is among those that I'm told to remeasure.
6. A book that's damaged or cut short never gives heights.
7. A book is never overwritten.
8. What `dump` prints from a damaged book never packs as it stands, and what it prints from a sound book always packs to the same records.
9. If my book has a known height and the exit code is 0, every marker under Heights has a height.

## Other rules
- The packed format is the one that c/level_records.h defines, with heights in units of 0.01 mm. It and the default tolerances in README.md are settled.
- Temporary markers are joined only from one setup's foresight to the next setup's backsight, since a missed join is reported and a false one gives a wrong height. So a junction or an overnight stop needs a permanent marker.
- One setup that's canceled whole is taken as done again, and two in a row end the run, even if both were done again.
- A height is the exact sum along one route. No loop's miss is spread over it.
- A height stays `checked` when one error elsewhere explains its missed loops. So two like errors in neighboring loops can put the blame on the stretch between them, and the wrong heights read `checked` until that's remeasured.
- Only the listed loops are tested. Of three runs of one stretch that read 0, +3.9 and -3.9 mm, where 4 mm is allowed, each of the last two is compared with the first, and all pass.
- Setups are numbered from 1 through the book, including canceled ones. A record's number in a message is its line in `dump`.
- The median of an even number of repeats is midway between the middle two, rounded toward zero to a whole unit. Nothing else in a height is rounded.
- A stretch is listed when its repeats disagree, even if the median outvotes the bad one. Canceling that sighting settles it.
- A `setup` record with no sightings counts as a setup that's canceled whole.
- A setup that lacks a side, or names two markers on one side, isn't used and ends its run.
- A run that doesn't begin and end on permanent markers isn't used, and a marker that only such runs reach isn't under Heights.
- Not every loop that could be drawn is listed. Each stretch that joins connected markers makes one, with the earlier route of fewest setups, and known heights count as coming after all the stretches. Then, if a stretch or known height could be on a shorter loop than any of those, its shortest is added.
- A length is the sum of the sight distances. A miss or a spread that equals its allowance passes.
- A height's route has the fewest doubtful stretches or known heights, and then the fewest setups. So a known height that the loops single out as wrong gives way to a leveled one.
- Of routes that are equally good, for a loop or a height, the choice never depends on which way a stretch was walked.
- Stretches with no route to a known height keep their own entries under Remeasure, beside their group's. Groups come lowest number first, and a known height that no stretch reaches gets no entry.
- `report` refuses a book that has a setup before any day, a sighting with no setup since the last day record, a reused sighting number, a cancellation of no earlier sighting, or two different known heights for a marker. `pack` and `dump` don't, so that such a book can be mended.
- Canceling twice and repeating a day record between setups are harmless, and days needn't be in order.
- `pack` refuses a text whose lines are parted by anything but LF or CR LF, such as a lone CR.
- `pack` reports a text's first `damaged` line ahead of any other mistake in it.
