# Reviews

## 2027-01-07, of fbc7861
Two bugs, both on maps with a dense crowd. No label covered anything, and nothing panicked.

### Bug 1: a preference drops a name at the other end of the map
    import json
    def p(name, x, width, priority, **more):
        return dict(name=name, x=x, y=16, text_width=width, text_height=10, priority=priority, **more)
    print(json.dumps(dict(width=1000, height=20, points=[
        p("Shop", 150, 110, 5),
        p("Kiosk", 200, 1100, 4, short=dict(name="K", text_width=30, text_height=10)),
        p("Bank", 860, 40, 9, preferred_position="top_left"),
        p("Cafe", 950, 40, 5),
        p("Flagship", 1000, 40, 10),
    ] + [p("Stall", 1000, 80, 6)] * 100)))

**Right answer:** Kiosk is shown as K, with Shop at `top_left`, as it is when Bank has no preference. README.md says of a preference that "no name is dropped or shortened for it", and the ticket that "it isn't worth a neighbor's name". Bank's boxes are over 500 away from any that Kiosk or Shop could use. Shop, K, Bank at `top_left`, Cafe and Flagship all fit together, for a priority of 33, and the program finds that with 45 stalls.

**What it did:** with Bank's preference it omits Kiosk, "crowded out by the map's edge, the label of Shop". It gains Cafe, so the priority goes from 28 to 29, and `preferences_never_hurt`, which compares totals, still holds. It's rare: I built this map by hand, and 4,500 random ones didn't show it.

### Bug 2: a crowded street takes minutes when it's measured in finer units
Fractions are refused, so someone who has them may well multiply everything by 100. This is the street of slow/growth.py, in hundredths of a pixel:

    import json, random
    n, unit, rng = 100_000, 100, random.Random(1)
    print(json.dumps(dict(width=1200 * unit, height=400 * unit, points=[
        dict(name="B", x=int(rng.random() * 1200 * unit), y=200 * unit, text_width=rng.randint(30, 80) * unit,
             text_height=12 * unit, marker_radius=3 * unit, priority=rng.randint(1, 10))
        for _ in range(n)])))

**Right answer:** seconds, as with `unit` 1, which shows about as many labels. README.md says that time grows about as fast as the map, except for labels that run across much of it. These are under 7% of its width.

**What it did:** time is close to quadratic. These are single runs on four idle cores, where 100,000 points in towns took 14 s.

| Points | 12,500 | 25,000 | 50,000 | 100,000 | 200,000 |
|-|-|-|-|-|-|
| `unit` 1 | 1.4 s | 2.9 s | 5.6 s | 13 s | 23 s |
| `unit` 100 | 3.3 s | 8.8 s | 36 s | 103 s | 535 s |

### For the owner to decide
README.md or NOTES.md names each of these gaps. I tried them, and each could hurt a user.

- **A short name isn't used to get the preferred position**, though the ticket says "whenever the full name or the short one has room there". On a map of 200 by 100, a lone point at (50, 50) prefers `left`, with a name of 90 by 10 and a short one of 40 by 10. It gets its full name at `top_right`. This is the open question in NOTES.md.
- **A label with no preference can keep another from its own.** On a map of 300 by 100, with names of 40 by 10, A at (100, 50) prefers `right`, and B is at (100, 62). Both get `top_right`, though B has room below. The output doesn't say that a preference went unmet.
- **A long street is slower than the "ten times" in README.md.** With a branch every 3 pixels and names 30 to 80 wide, 100,000 points took 357 s, which is 26 times as long as in towns. 16,000 took 26 s, or 90 s with short names.
- **Huge labels are quadratic even if they can never be shown.** With three labels in five larger than the map, 2,000 points took 0.4 s and 16,000 took 38 s.
- **Priority can cost most of the names.** On a street of 2,000 points, where one in 20 has a large title of priority 50 and the rest have small icons of priority 1, the old module showed 272 names and this shows 115.
- **A changed old module is trusted.** One that gives its boxes the wrong `position` names gets a report and exit code 0. One that loops was still being waited for when I stopped it after 10 s. The shipped one does neither.

### What else I tried, and found right
- 1,500 random maps of 1 to 300 points, with short names, preferences, ties, zero priorities and shared addresses, against an independent checker. It checked the old result, `gained`, `lost` and each label's first free box, and the best layout by brute force up to 5 points. No map's totals were worse than without its short names, or without its preferences.
- 3,000 crowded maps with and without their preferences, name by name, and 300 maps of 1,000 points with very mixed sizes, for time.
- Bad values of `preferred_position`, `short` and the numbers, repeated fields, control characters and emoji in names, other encodings, no points, and input that's cut short, doubled, slow to come or the program's own output.
- Running it through a link, on one core, with a hostile `PYTHONPATH`, with closed input or output, without its Python, and with an old module that prints.
