# More Labels on the Map

This command decides where the names go on a store locator map. You give it each branch's position, its priority and the size of its name. It gives back a box for each name that fits, and says what crowded out each one that doesn't.

It replaces an old Python module, legacy/first_fit.py, which gives each label the first free box around its point. The command chooses among the same boxes, but follows the consequences of each choice, and compares its result with the old one. On generated maps of crowded towns it shows 12 to 16% more names.

## Running it
To build it, you need Stet, Python 3.11 or later and a C compiler. Ship all of out/, which includes a Python.

    $ stet release -o out/more-labels

Then give it a map. This one is in the repository, and has seven branches.

    $ out/more-labels --summary examples/old_town.json
                 Labels  Priority
    Old module   3 of 7        17
    This search  6 of 7        29

    Gained 3 labels and lost 0. No choice of these positions does better.

    Omitted:
      Ferry Kiosk: crowded out by the map's edge, the marker of Harbor Front, the marker of University, the marker of Market Hall

Without `--summary` it prints JSON, which has the box for each label. Without a file it reads standard input. The same map always gets the same output.

It exits with 2 for bad input or if its Python wasn't shipped with it, 1 if the old module fails or its answer breaks a rule, and 3 if output was lost. A closed pipe, as after `| head`, ends it quietly with 141.

## Input
A map is a JSON object with a `width`, a `height` and a list of `points`. The origin is the top left corner.

    {"width": 200, "height": 100, "points": [
      {"name": "Soho", "x": 100, "y": 50, "text_width": 40, "text_height": 10, "priority": 5, "marker_radius": 4}
    ]}

| A point's field | What it holds | Default |
|-|-|-|
| `name` | The text of its label | Required |
| `x`, `y` | The center of its marker | Required |
| `text_width`, `text_height` | The size of that text | Required |
| `priority` | How much it matters that the name is shown, from 0 up | 1 |
| `marker_radius` | How far the marker reaches on each side | 4 |
| `short` | A name to show where the full one won't fit, as in `{"name": "Central", "text_width": 42, "text_height": 12}`. It needs just those three fields, and needn't be smaller | `null`, for none |
| `preferred_position` | The side that the name should be on: `top_right`, `top_left`, `bottom_right`, `bottom_left`, `right`, `left`, `top` or `bottom` | `null`, for none |

Numbers are whole and at most a billion either way, so round text sizes up. Sizes are at least 1. Any other field is refused.

## How names are placed
The old module proposes eight boxes around each point, in the order of the positions above. No label covers another label, a marker or the map's edge, and each has its first box that's free, given where the others are.

The command looks for the best layout, which has the most total priority, then the most labels, then the fewest shortened. So it may show fewer names than the old module, if they matter more. On a crowded map it may not find the very best, and then says that it can't be sure.

Two rules hold however crowded the map is:

- **A label moves over.** No name is omitted if it would have room, full or short, once one other label moved to another free box for the text that it shows. That label moves even from its preferred position.
- **A lost name takes its room back.** On a map without preferences, a name that the old module shows isn't lost where one of its full boxes is blocked only by a single gained label of no higher priority. A gained label is one that the old module doesn't show.

### Short names
A short name's boxes are those that the old module proposes for the point with that text size, and every full box comes before them. A shortened label counts at its whole priority, so a name that would fit may be shortened to make room for a neighbor. The summary lists these under "Shortened:", as in `Central Station, shown as Central: crowded out by the map's edge`. The old module's own result uses full names only.

### Preferred positions
A label goes to its preferred position if that's free, and otherwise tries the rest in order. It's only a preference: no label moves aside for it, and the point's own name is never shortened to get it. So a short name only goes there if the full one has no room anywhere. The old module's result is the same with or without preferences, and the output doesn't mention them.

Where the layout is called the best possible, preferences only change where the labels are. **On a map that's too crowded to be sure, they can still change which names win,** in two ways:

- Labels that move can leave room for more names. Who gets it depends on the preferences, so one more preference can cost a name that another had made room for.
- If the map has short names, that room may be worth more in the layout that was found without them. That layout is then used, and a name anywhere on the map may be dropped or shortened.

Even so, the layout is never worse than with no preferences at all.

## Output
The JSON has these fields. A `point` is an index into the input's `points`.

| Field | What it holds |
|-|-|
| `labels` | Each label shown: its `point`, `name`, `position` (such as `top_right`) and `box` (`left`, `top`, `right`, `bottom`). A shortened one has the short `name`, and ends with `"is_short":true` |
| `omitted` | Each missing label: its `point`, `name` and `blocked`, which has an entry for each proposed box, in the old module's order, such as `{"position":"left","by":{"kind":"marker","point":1,"name":"Market Hall"}}`. The `kind` is `edge`, `marker` or `label`, and only one obstacle is named for each box. The short boxes come last, and their entries end with `"is_short":true` |
| `shortened` | Only if a point has a short name. Each shortened label, in the form of an omission, with what blocks each full box. Here, in `omitted` and in every obstacle, names are the full ones |
| `old`, `new` | Each result's `labels_shown` and `total_priority` |
| `gained`, `lost` | The points whose labels only the new result shows, and only the old one |
| `search` | The numbers of `safe_choices`, `tangles` and `solved_tangles`, and `is_best_possible`, which is true if no other choice of the proposed boxes does better. They describe the choice among all boxes, full and short |

## Limits
- **Names may touch and read as one,** as in "SohoCamden". They may also touch a marker or the edge. To keep them apart, pad their sizes.
- **A point that's off the map can take the room of one that's on it,** so leave such points out.
- **The summary can't tell branches of the same name apart.** The JSON can, by each one's `point`.
- **In a crowd, one more short name can lower the total priority a little.** That was seen on 1 of 600 maps.

## How long it takes
With four cores, a map of towns takes a quarter of a second for 3,000 points, and 10 to 20 seconds for 100,000. Time grows about as fast as the map does.

Some things make it take longer:

- A short name for every point takes about twice as long, and preferences add up to half as much again.
- Finer units, such as hundredths of a pixel, usually cost little. A dense crowd of large markers takes two to three times as long in them.
- One unbroken crowd is searched on one core. A long street, with a branch every 3 pixels, took 41 s for 16,000 points, where towns took 2 s.

Two kinds of label make time grow faster than the map:

- For thousands of labels that each run across much of the map, it's quadratic.
- Labels that are too large ever to be shown slow it down too. With three in five like that, 16,000 points took 3 s, and 64,000 took 29 s.

## How it works
The old module runs in a sandbox, and gives its proposals and its own layout. src/search.stet then takes these steps.

1. **collisions** drops the boxes that cross the edge or a marker, and builds a graph of which others collide.
2. **safe_choices** settles what can't be wrong, which leaves separate tangles.
3. **chains** improves each tangle from the old layout, by moving a label, then those that it displaced, and so on.
4. **exhaustive** finds the best layout of each tangle that's small enough.
5. **tidy** moves a label over where that makes room for an omitted name, gives a lost name its room back where the swap bought nothing, and moves each label to its first free box. It sees every usable box, even those that a dense crowd kept out of the search.

A map with short names takes these steps twice: first with its full boxes alone, and then with all of them, starting from that layout. The search doesn't see preferences. If there are any, **tidy** runs again at the end, with each point's preferred position first. It then only gives room back to names that the map shows without preferences.

## What's proved
These are proved of every report, whatever the Python returns. The claims are on `Report.of`, in src/report.stet.

- No label, full or short, covers another label, a marker or the map's edge. Each box is large enough for the size that the input gives its text.
- Each point is shown once, by its full or its short name, in a box that was proposed for that name, or is listed as omitted.
- The total priority shown is never lower than the old module achieved. The number of names may be.
- Each label has its first free box, given where the others are. Full boxes come before short ones, and among each the preferred position comes first. So a label that could move to its preferred position without being shortened is there.
- A name is shortened only if every full box is blocked, and omitted only if every short box is too.
- No name is omitted if it would have room, full or short, once one other label moved to another free box for the text that it shows.
- Without preferences, no lost name could take a full box back from a single gained label of no higher priority.
- Whatever is blamed for a missing or shortened label really is in the way of that box, and is never the point's own label. The edge is blamed before a marker, and a marker before a label.
- Both totals and both counts are true. `gained` and `lost` hold just the points that only the new result shows, and only the old one.
- `shortened` lists just the shortened labels. It's in the report exactly when some point has a short name.
- Labels, omissions, `shortened`, `gained` and `lost` are in the order of the input. Each `blocked` list is in the order of the proposals, whatever the point prefers.
- If `is_best_possible` is true, no legal choice of the proposed boxes is better. Better means more total priority, then more labels, then fewer shortened.

Four more compare a map with the same one less its short names or its preferences, and are in src/promises.stet.

- Removing a map's short names never gives a better layout, by that same meaning of better.
- Removing all its preferences never gives a better layout.
- Each name that's shown with no preferences is shown with them, and isn't shortened if it wasn't. This leaves out a map that has short names and is too crowded to be sure.
- On any map, if a name is shown both by the old module and with no preferences, then preferences don't lose it to a single gained label of no higher priority.

The first two are about the map's totals, and not about any one name. None compares a map with one that has only some of its preferences or short names. They all assume that the old module gives the same full boxes and choices for both maps, which is only tested.

Two things are proved of how the command ends:

- **A valid answer from the old module is never refused.** The new layout is checked before it's printed, but that check is proved never to fail.
- Once the command starts to read a map, it only exits with 0 after it has made a report of that map and a write has succeeded. That what it wrote is the report is only tested.

Nothing is proved about the Python, so its answer is **checked on every run**. The command exits with 1 if the Python raises or crashes, answers for the wrong number of points, gives an invalid box or choice, proposes a box that's too small, or covers something itself. It's taken on trust that Stet only stops the Python after a crash, an invalid value or a lack of memory.

**Where the proofs stop.** They begin with the map that was read and the old module's answer, and end with the report before it's printed. They don't show that every run gets that far: the search isn't proved to end, or never to panic, as on a bad index or an overflow. They also rely on Stet's standard library.

## What's only tested
- The search finishes without a panic, and calls a small map's layout the best possible. Where it can't, its layouts still show more names than the old module's on the crowds that are tried.
- Room that several labels could use goes to the right one, such as a preferred box before another label's earlier one. No label moves over for a text that has room as it is.
- The numbers of safe choices and tangles are right, and the same map gets the same output.
- A box is beside its own marker, on the side that its `position` names. The proofs take the proposals as given, and nothing checks this as the command runs.
- The old module gives each label its first free box, and the Python that calls it passes on its answer and asks it for the short names' boxes.
- The input and its defaults are read rightly, the JSON and the summary are printed rightly, and each failure exits with its code.
- Time grows about as fast as the map, and finer units cost little, on the kinds of map in slow/growth.py. That script is run by hand, and the other tests only time one street in both units.

To check the proofs and run the other tests, use `stet prove --thorough`, and then `stet test --thorough --scripts`.
