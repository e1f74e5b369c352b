# Notes

## Open questions
- **What is the real instrument's format?** SPEC.md gives none, and no old reader or book came with it. c/level_records.h defines one, with heights in units of 0.01 mm.
- **When are two temporary markers of one day the same point?** SPEC.md says that names are reused, but only rules out joining across days. We join them only from one setup's foresight to the next setup's backsight, since a missed join is reported and a false one gives a wrong height. So a junction or an overnight stop needs a permanent marker.
- **How much error is allowed?** We allow a loop 4 mm times the square root of its length in km, and repeated sightings a spread of 0.5 mm. Options change both.
- **Should a loop's miss be spread over its heights?** We don't adjust, since SPEC.md asks for exact sums.

## Rules that must always hold
1. A height difference is the exact sum of its setups, in whole instrument units.
2. Reversing a stretch only changes its sign.
3. A canceled sighting never affects a height.
4. Temporary markers from different days are never joined.
5. If one bad reading makes loops miss, its stretch is among those that I'm told to remeasure.
6. A book that's damaged or cut short never gives heights.
7. A book is never overwritten.
