# Notes

## Open questions
- **Is this the right old module?** None came with the brief, so legacy/first_fit.py was written from its description. It proposes eight boxes for each point and serves the highest priority first. A different one can take its place behind src/old_module.py.
- **More names, or more priority?** They can pull apart, as when one important name needs the room of two minor ones. The brief's promise is about priority, so priority wins, and the number of names only breaks ties. A map can therefore show fewer names than it did before.
- **Should a box have to be beside its marker?** The brief says that the proposals are kept, so any box that fits its text and covers nothing is accepted, wherever it is and whatever its `position` says. legacy/first_fit.py's are right. A check would catch a faulty replacement, but would refuse one that sets labels further off on purpose.
- **Are whole numbers enough?** The brief gives no format. Positions and sizes are whole numbers, so that "covers" is exact, and a fraction is refused instead of rounded.

## Rules that must always hold
1. No label covers another label.
2. No label covers a marker, whether or not that marker's own label is shown.
3. No label crosses the map's edge.
4. Each label is placed once, in a box that the old module proposed and its text fits, or is listed as omitted.
5. The total priority of the labels shown is never lower than the old module achieved.
6. A label is omitted only if every box proposed for it is blocked, and what's blamed really is in the way.
7. Each label has its most preferred box that's free.
8. The comparison is true, and a layout is only called the best possible if no choice of the proposed boxes does better.

## Other rules
- A marker takes up the square around it, `marker_radius` from its point on each side, even if it's drawn round.
- A label may touch another label, a marker or the edge. For space between labels, add it to the text's size.
- If any box that the old module proposes is too small for its text, its whole answer is refused.
- If the old module proposes no box for a point, its label is omitted with nothing to blame, and the summary says so.
- A point may be off the map. Its marker still counts, and its label is shown if a proposed box is on the map.
- Names needn't be unique, and a label with priority 0 is shown if it costs no priority.
- The same input always gets the same output, since the search counts its work and not its time.
- Each blocked box names one obstacle, though it may have several: the edge, or else a marker, or else a label.
- A box that overlaps 100 better ones, as where many branches share an address, is left out of the search, and used only if it's free at the end. `is_best_possible` is then false.
- Labels and omissions are listed in the order of the input.
