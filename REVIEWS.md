# Reviews
Each describes the commit that it names. Bugs 1 to 3 have since been fixed, as have the swapped name and the hidden branches in the second review.

## 2027-01-07, of fbc7861
Two bugs, both on maps with a dense crowd. No label covered anything, and nothing panicked.

### Bug 1: a preference drops a name at the other end of the map
    import json
    def p(name, x, width, priority, **more):
        return dict(name=name, x=x, y=16, text_width=width, text_height=10, priority=priority, **more)
    print(json.dumps(dict(width=1000, height=20, points=[
        p("Shop", 150, 110, 5),
        p("Kiosk", 200, 1100, 4, short=dict(name="K", text_width=30, text_height=10)),
        p("Bank", 860, 40, 9, preferred_position="top_left"),
        p("Cafe", 950, 40, 5),
        p("Flagship", 1000, 40, 10),
    ] + [p("Stall", 1000, 80, 6)] * 100)))

**Right answer:** Kiosk is shown as K, with Shop at `top_left`, as it is when Bank has no preference. README.md says of a preference that "no name is dropped or shortened for it", and the ticket that "it isn't worth a neighbor's name". Bank's boxes are over 500 away from any that Kiosk or Shop could use. Shop, K, Bank at `top_left`, Cafe and Flagship all fit together, for a priority of 33, and the program finds that with 45 stalls.

**What it did:** with Bank's preference it omits Kiosk, "crowded out by the map's edge, the label of Shop". It gains Cafe, so the priority goes from 28 to 29, and `preferences_never_hurt`, which compares totals, still holds. It's rare: I built this map by hand, and 4,500 random ones didn't show it.

### Bug 2: a crowded street takes minutes when it's measured in finer units
Fractions are refused, so someone who has them may well multiply everything by 100. This is the street of slow/growth.py, in hundredths of a pixel:

    import json, random
    n, unit, rng = 100_000, 100, random.Random(1)
    print(json.dumps(dict(width=1200 * unit, height=400 * unit, points=[
        dict(name="B", x=int(rng.random() * 1200 * unit), y=200 * unit, text_width=rng.randint(30, 80) * unit,
             text_height=12 * unit, marker_radius=3 * unit, priority=rng.randint(1, 10))
        for _ in range(n)])))

**Right answer:** seconds, as with `unit` 1, which shows about as many labels. README.md says that time grows about as fast as the map, except for labels that run across much of it. These are under 7% of its width.

**What it did:** time is close to quadratic. These are single runs on four idle cores, where 100,000 points in towns took 14 s.

| Points | 12,500 | 25,000 | 50,000 | 100,000 | 200,000 |
|-|-|-|-|-|-|
| `unit` 1 | 1.4 s | 2.9 s | 5.6 s | 13 s | 23 s |
| `unit` 100 | 3.3 s | 8.8 s | 36 s | 103 s | 535 s |

### For the owner to decide
README.md or NOTES.md names each of these gaps. I tried them, and each could hurt a user.

- **A short name isn't used to get the preferred position**, though the ticket says "whenever the full name or the short one has room there". On a map of 200 by 100, a lone point at (50, 50) prefers `left`, with a name of 90 by 10 and a short one of 40 by 10. It gets its full name at `top_right`. This is the open question in NOTES.md.
- **A label with no preference can keep another from its own.** On a map of 300 by 100, with names of 40 by 10, A at (100, 50) prefers `right`, and B is at (100, 62). Both get `top_right`, though B has room below. The output doesn't say that a preference went unmet.
- **A long street is slower than the "ten times" in README.md.** With a branch every 3 pixels and names 30 to 80 wide, 100,000 points took 357 s, which is 26 times as long as in towns. 16,000 took 26 s, or 90 s with short names.
- **Huge labels are quadratic even if they can never be shown.** With three labels in five larger than the map, 2,000 points took 0.4 s and 16,000 took 38 s.
- **Priority can cost most of the names.** On a street of 2,000 points, where one in 20 has a large title of priority 50 and the rest have small icons of priority 1, the old module showed 272 names and this shows 115.
- **A changed old module is trusted.** One that gives its boxes the wrong `position` names gets a report and exit code 0. One that loops was still being waited for when I stopped it after 10 s. The shipped one does neither.

### What else I tried, and found right
- 1,500 random maps of 1 to 300 points, with short names, preferences, ties, zero priorities and shared addresses, against an independent checker. It checked the old result, `gained`, `lost` and each label's first free box, and the best layout by brute force up to 5 points. No map's totals were worse than without its short names, or without its preferences.
- 3,000 crowded maps with and without their preferences, name by name, and 300 maps of 1,000 points with very mixed sizes, for time.
- Bad values of `preferred_position`, `short` and the numbers, repeated fields, control characters and emoji in names, other encodings, no points, and input that's cut short, doubled, slow to come or the program's own output.
- Running it through a link, on one core, with a hostile `PYTHONPATH`, with closed input or output, without its Python, and with an old module that prints.

## 2027-01-07, second review, of a49f76f
One more bug, again with a preference beside a dense crowd. The code is the same as in the first review, so its two bugs are still open. Nothing panicked.

### Bug 3: a label takes its preferred position, and its neighbor loses its name
    import json
    def p(name, x, width, priority, **more):
        return dict(name=name, x=x, y=16, text_width=width, text_height=10, priority=priority, **more)
    print(json.dumps(dict(width=300, height=20, points=[
        p("Bank", 160, 40, 8, preferred_position="top_left"),
        p("ATM", 238, 10, 9, preferred_position="top_left"),
        p("Cafe", 250, 40, 5),
        p("Flagship", 300, 40, 10),
    ] + [p("Stall", 300, 80, 6)] * 100)))

**Right answer:** four labels and a priority of 32, with ATM at `top_right`, and Bank, Cafe and Flagship at `top_left`. The program gives that when ATM has no preference, and also when it has one but there are 90 stalls. The ticket says that a preference "isn't worth a neighbor's name", and README.md that "no name is dropped or shortened for it".

**What it did:** three labels and a priority of 27. ATM goes to `top_left`, and Cafe is "crowded out by the label of Flagship, the label of ATM, the map's edge". Unlike in bug 1, nothing is gained, and the map has no short names. `preferences_never_hurt` and rule 11 still hold, since they compare with the map that has no preferences at all, which also gets 27. They permit any one preference to cost a name that another had made room for. It's rare: I built this map by hand, and a search of 3,300 random ones didn't find it.

### For the owner to decide
These are new, and none breaks a stated rule.

- **A name that's shown today can be swapped for another, with nothing gained.** On a map of 100 by 30, with names of 40 by 10, put A at (25, 20), B at (95, 25) and C at (75, 10). The old module shows two names, A among them. This shows two as well, but drops A. It happened on 78 of 1,500 tight maps of 2 to 8 points with the default priority.
- **One more short name can lower the total priority.** Rule 9 only compares with the map that has no short names at all. On crowded maps of 150 points, half with short names, giving one to another point lowered the total in 3 of 300, as from 622 to 620.
- **Hidden branches at one address can cost a neighbor its name.** This is the limit of 100 in NOTES.md. Take both preferences out of bug 3's map, and Cafe is omitted, though Bank need only move over. With 90 stalls it's shown. On 8 of 500 random maps with 100 branches at one address, removing the hidden ones gave a better layout.
- **A branch that's off the map can take the room of one that's on it.** On a map of 70 by 20, with names of 40 by 10, Away is at (-5, 16) and Here at (50, 16). Only Away is named, though its marker can't be seen, so the name seems to belong to Here. The old module does the same.
- **Two names can run together.** On a map of 200 by 100, with names of 40 by 10, Soho at (50, 50) and Camden at (90, 50) read as "SohoCamden". About a third of 300 screens of 150 points had such a pair. NOTES.md says to pad the sizes, but README.md doesn't.
- **The summary can't tell branches of the same name apart**, as in "Costa: crowded out by the label of Costa, the map's edge, the label of Costa". Only the JSON has their indexes.

### What else I tried, and found right
- The ticket's "exactly the output it gets today": 200 maps gave the same bytes as a build of 5841ec0, also with `null` preferences and from a release build.
- 200 maps of about 100 points, built so that every name fits. 199 showed them all, and the other missed one and didn't claim to be the best.
- Time, on some 40 shapes of map at 16,000 or 32,000 points: many shared addresses, grids, rings, columns, points mostly off the map, and priorities that are sorted or all different. Only one grew much faster than the map, and it looks like bug 2: branches within a pixel of one address, in hundredths of a pixel, took 6 s for 25,000 and 43 s for 100,000. A million points in towns took 198 s and 1.9 GB. These are single runs.
- A release in folders with odd names, with an empty environment, from a folder with its own first_fit.py, and 40 copies at once.
- Input from a named pipe, a socket and a link, streams that don't block, and NUL, line separators, a right-to-left override and half a surrogate pair in names.
- Signals in the middle of a run, which leave no Python running, and killing the Python, which exits with 1 and prints no report.
