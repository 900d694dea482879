# Notes

## Open questions
None.

## Rules that must always hold
One layout is better than another if it has more total priority, then more labels, then fewer shortened.

1. **Nothing is covered.** No label, full or short, covers another label, a marker or the map's edge. A marker counts whether or not its own label is shown.
2. **Every point is accounted for.** It's shown once, by its full or its short name, or is listed as omitted. Its box is one that the old module proposed for that text, and the text fits.
3. **The old module never wins.** The total priority shown is never lower than it achieved, with full names only.
4. **Each label has its first free box.** Full boxes come before short ones, so a name is shortened only if every full box is blocked, and omitted only if every short box is too. Among each, the preferred position comes first, and the rest follow in the old module's order. No label moves aside for another's preference, though it may take the room that one leaves. Where two preferred boxes collide, either may win.
5. **A label moves over.** No name is omitted if it would have room, full or short, once one other label moved to another free box for the text that it shows, even from its preferred position. A name that's only shortened isn't promised this.
6. **A lost name takes its room back.** Without preferences, no lost name could take a full box back from a single gained label of no higher priority. A preference sets off no such swap, in either direction: it doesn't lose a name that way, and it doesn't give a name that's lost without preferences its room back.
7. **Short names and preferences never make a map worse.** However crowded it is, its layout is at least as good as the one that it gets with all its short names removed, or with all its preferences removed. No name of the layout without preferences is dropped or shortened, unless the map has short names and is too crowded to be sure, where keeping up with the layout without short names can call for it.
8. **The report is true.** That covers the comparison with the old module, and what's blamed for a blocked box, which really is in the way and is never the point's own label. A layout is only called the best possible if no choice of the proposed boxes does better.
9. **A valid answer from the old module always leads to a report,** and a crash of the old module exits with 1.

## Other rules
- A lost name also takes a short box back from a single gained label, where that makes the layout no worse.
- A shortened label counts as shown for `gained` and `lost`.
- A marker takes up the square around it, `marker_radius` from its point on each side, even if it's drawn round.
- The marker of a point that's off the map still counts, and its label is shown if a proposed box is on the map.
- A label with priority 0 is shown if it costs no priority.
- If the old module proposes no box for a name, it's omitted or shortened with nothing to blame, and the summary says so.
- A box that overlaps 100 better ones, as where many branches share an address, is left out of the search. It's used only if it's free at the end, or by rule 5 or 6, and `is_best_possible` is then false.
