# Notes

## Open questions
None.

## Rules that must always hold
1. No label, full or short, covers another label.
2. No label covers a marker, whether or not that marker's own label is shown.
3. No label crosses the map's edge.
4. Each point is shown once, by its full or its short name, or is listed as omitted. Its box is one that the old module proposed for that text, and the text fits.
5. The total priority of the labels shown is never lower than the old module achieved, with full names only.
6. A name is shortened only if every full box is blocked, and omitted only if every short box is too. What's blamed really is in the way, and is never the point's own label.
7. Each label has its first box that's free. All of a point's full boxes come before its short ones. Among each, its preferred position comes first, and the rest follow in the old module's order. So a label that could simply move to its preferred position, without being shortened, is there, and a name is never shortened just to get that position.
8. The comparison is true, and a layout is only called the best possible if no choice of the proposed boxes does better. Better means more total priority, then more labels, then fewer shortened.
9. Short names never make a map worse. By those three measures, its layout is at least as good as the one that it gets with its short names removed, however crowded it is.
10. A valid answer from the old module always leads to a report, and a crash of the old module exits with 1.
11. Preferences never make a map worse. By the three measures, its layout is at least as good as the one that it gets with all its preferences removed, and the old module's result is the same. No name of that layout is dropped or shortened, unless the map has short names and is too crowded to be sure, where rule 9 can call for it.
12. Without preferences, no lost name could take a full box back from a single gained label of no higher priority. With them, a name that could is one that's lost without them too.
13. No name is omitted if it would have room, full or short, once one other label moved to another free box for the text that it shows, even from its preferred position.

## Other rules
- Priority beats the number of names, so a map can show fewer names than the old module did.
- A preference doesn't give a lost name its room back, since that would drop the gained one for a preference.
- Rule 13 is only for omitted names. In a crowd that wasn't solved, a name may stay shortened though a label could move over for it.
- A lost name also takes a short box back from a single gained label, where that's no worse by the three measures.
- The old module's boxes are trusted to be beside their markers, on the side that their `position` names.
- A shortened label counts at its whole priority, and as shown, also for `gained` and `lost`.
- A short name needn't be smaller than the full one, and `"short": null` is the same as no short name.
- No label moves aside for another's preference, even if it has room elsewhere. Where two preferred boxes collide, either may win.
- A preference can move other labels, since they may take the room that it leaves.
- A marker takes up the square around it, `marker_radius` from its point on each side, even if it's drawn round.
- A label may touch another label, a marker or the edge. For space between labels, add it to the text's size.
- If any box that the old module proposes is too small for its text, full or short, its whole answer is refused.
- If the old module proposes no box for a point, its label is omitted with nothing to blame, and the summary says so. The same goes for a label that's shortened because its full name got no box.
- A point may be off the map. Its marker still counts, and its label is shown if a proposed box is on the map.
- Names needn't be unique, and a label with priority 0 is shown if it costs no priority.
- The same input always gets the same output, since the search counts its work and not its time.
- Each blocked box names one obstacle, though it may have several: the edge, or else a marker, or else a label.
- A box that overlaps 100 better ones, as where many branches share an address, is left out of the search, and used only if it's free at the end, or by rule 12 or 13. `is_best_possible` is then false.
- Labels, omissions and shortened points are listed in the order of the input.
