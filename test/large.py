#!/usr/bin/env python3
"""Runs the built program, $PROGRAM, on large and awkward maps, and checks the JSON that it prints."""

import json
import os
import random
import subprocess
from collections import defaultdict

rng = random.Random(1)
LIMIT = 1_000_000_000


def branch(x, y, **fields):
    sizes = dict(text_width=rng.randint(30, 80), text_height=12, marker_radius=3)
    return dict(name="Branch", x=int(x), y=int(y), priority=rng.randint(1, 10), **sizes) | fields


def country():
    towns = [(rng.uniform(0, 19_000), rng.uniform(0, 13_000), rng.uniform(20, 90)) for _ in range(2000)]
    homes = rng.choices(towns, k=50_000)
    return 19_000, 13_000, [branch(rng.gauss(x, spread), rng.gauss(y, spread)) for x, y, spread in homes]


def one_address():
    return 400, 400, [branch(200, 200) for _ in range(5000)]


def one_street():
    return 1200, 400, [branch(rng.uniform(0, 1200), 200) for _ in range(5000)]


def icons_and_titles():
    icon, title = dict(text_width=8, text_height=8), dict(text_width=400, text_height=60)
    sizes = rng.choices([icon, icon, title], k=50_000)
    return 60_000, 60_000, [branch(rng.uniform(0, 60_000), rng.uniform(0, 60_000), **size) for size in sizes]


def extremes():
    places, sizes = [-LIMIT, 0, LIMIT // 2, LIMIT], [1, LIMIT // 3, LIMIT]
    points = [
        branch(x, y, text_width=size, text_height=size, priority=priority)
        for x in places for y in places for size in sizes for priority in (0, LIMIT)
    ]
    return LIMIT, LIMIT, points + [branch(-LIMIT, -LIMIT, marker_radius=LIMIT)]


def assert_labels_cover_nothing(labels, markers, cell_size):
    cells = defaultdict(set)
    for is_label, boxes in [(False, markers), (True, labels)]:
        for box in boxes:
            left, top, right, bottom = box
            for column in range(left // cell_size, right // cell_size + 1):
                for row in range(top // cell_size, bottom // cell_size + 1):
                    for l, t, r, b in cells[column, row] if is_label else []:
                        assert r <= left or right <= l or b <= top or bottom <= t, box
                    cells[column, row].add(box)


def output_for(width, height, points):
    source = json.dumps(dict(width=width, height=height, points=points)).encode()
    return subprocess.run([os.environ["PROGRAM"]], input=source, stdout=subprocess.PIPE, check=True, timeout=120).stdout


def check(width, height, points):
    """Returns how many more labels are shown, as a ratio."""
    report = json.loads(output_for(width, height, points))

    assert sorted(entry["point"] for entry in report["labels"] + report["omitted"]) == list(range(len(points)))
    assert all(len(omission["blocked"]) == 8 for omission in report["omitted"])
    priority = sum(points[label["point"]]["priority"] for label in report["labels"])
    assert priority == report["new"]["total_priority"] >= report["old"]["total_priority"]

    labels = [tuple(label["box"][side] for side in ("left", "top", "right", "bottom")) for label in report["labels"]]
    assert all(0 <= left and 0 <= top and right <= width and bottom <= height for left, top, right, bottom in labels)
    markers = [(p["x"] - (r := p["marker_radius"]), p["y"] - r, p["x"] + r, p["y"] + r) for p in points]
    assert_labels_cover_nothing(labels, markers, cell_size=width // 200)
    return len(labels) / report["old"]["labels_shown"]


assert check(*country()) > 1.1
assert check(*one_street()) > 1.1
check(*one_address())
check(*extremes())
check(*icons_and_titles())

# The search draws random numbers and uses several cores, but the same map gets the same output.
city = 1500, 1500, [branch(rng.uniform(0, 1500), rng.uniform(0, 1500)) for _ in range(1500)]
assert output_for(*city) == output_for(*city)
