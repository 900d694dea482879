# Notes

## Open questions
- **Is this the right old module?** None came with the brief, so legacy/first_fit.py was written from its description. It proposes eight boxes for each point and serves the highest priority first. A different one can take its place behind src/old_module.py.
- **More names, or more priority?** They can pull apart, as when one important name needs the room of two minor ones. The brief's promise is about priority, so priority wins, and the number of names only breaks ties. A map can therefore show fewer names than it did before.
- **Are whole numbers enough?** The brief gives no format. Positions and sizes are whole numbers, so that "covers" is exact, and a fraction is refused instead of rounded.

## Rules that must always hold
1. No label covers another label.
2. No label covers a marker, whether or not that marker's own label is shown.
3. No label crosses the map's edge.
4. Each label is placed once, in a box that the old module proposed and its text fits, or is listed as omitted.
5. The total priority of the labels shown is never lower than the old module achieved.
6. A label is omitted only if every box proposed for it is blocked, and what's blamed really is in the way.
