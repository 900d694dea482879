#!/usr/bin/env python3
"""Runs the built program, $PROGRAM, on large and awkward maps, and checks the JSON that it prints."""

import json
import os
import random
import subprocess
import time
from collections import defaultdict

rng = random.Random(1)
LIMIT = 1_000_000_000
POSITIONS = ["top_right", "top_left", "bottom_right", "bottom_left", "right", "left", "top", "bottom"]


def branch(x, y, **fields):
    sizes = dict(text_width=rng.randint(30, 80), text_height=12, marker_radius=3)
    return dict(name="Branch", x=int(x), y=int(y), priority=rng.randint(1, 10), **sizes) | fields


def country(width=19_000, height=13_000, count=50_000):
    towns = [(rng.uniform(0, width), rng.uniform(0, height), rng.uniform(20, 90)) for _ in range(count // 25)]
    homes = rng.choices(towns, k=count)
    return width, height, [branch(rng.gauss(x, spread), rng.gauss(y, spread)) for x, y, spread in homes]


def one_address():
    return 400, 400, [branch(200, 200) for _ in range(5000)]


def one_street():
    return 1200, 400, [branch(rng.uniform(0, 1200), 200) for _ in range(5000)]


def long_street(unit):
    """Every length is in parts of a pixel, and so is each x."""
    points = [
        branch(rng.uniform(0, 1200) * unit, 200 * unit, text_width=rng.randint(30, 80) * unit,
               text_height=12 * unit, marker_radius=3 * unit)
        for _ in range(60_000)
    ]
    return 1200 * unit, 400 * unit, points


def icons_and_titles():
    icon, title = dict(text_width=8, text_height=8), dict(text_width=400, text_height=60)
    sizes = rng.choices([icon, icon, title], k=50_000)
    return 60_000, 60_000, [branch(rng.uniform(0, 60_000), rng.uniform(0, 60_000), **size) for size in sizes]


def extremes():
    places, sizes = [-LIMIT, 0, LIMIT // 2, LIMIT], [1, LIMIT // 3, LIMIT]
    points = [
        branch(x, y, text_width=size, text_height=size, priority=priority)
        for x in places for y in places for size in sizes for priority in (0, LIMIT)
    ]
    return LIMIT, LIMIT, points + [branch(-LIMIT, -LIMIT, marker_radius=LIMIT)]


def assert_labels_cover_nothing(labels, markers, cell_size):
    cells = defaultdict(set)
    for is_label, boxes in [(False, markers), (True, labels)]:
        for box in boxes:
            left, top, right, bottom = box
            for column in range(left // cell_size, right // cell_size + 1):
                for row in range(top // cell_size, bottom // cell_size + 1):
                    for l, t, r, b in cells[column, row] if is_label else []:
                        assert r <= left or right <= l or b <= top or bottom <= t, box
                    cells[column, row].add(box)


def output_for(width, height, points):
    source = json.dumps(dict(width=width, height=height, points=points)).encode()
    return subprocess.run([os.environ["PROGRAM"]], input=source, stdout=subprocess.PIPE, check=True, timeout=120).stdout


def checked_report(width, height, points):
    report = json.loads(output_for(width, height, points))

    assert sorted(entry["point"] for entry in report["labels"] + report["omitted"]) == list(range(len(points)))
    for omission in report["omitted"]:
        assert len(omission["blocked"]) == (16 if "short" in points[omission["point"]] else 8)
    shortened = [label["point"] for label in report["labels"] if "is_short" in label]
    assert [entry["point"] for entry in report.get("shortened", [])] == shortened
    for entry in report.get("shortened", []):
        assert len(entry["blocked"]) == 8
        assert not any(b["by"]["kind"] == "label" and b["by"]["point"] == entry["point"] for b in entry["blocked"])
    for label in report["labels"]:
        point, box = points[label["point"]], label["box"]
        text = point["short"] if "is_short" in label else point
        shown = label["name"], box["right"] - box["left"], box["bottom"] - box["top"]
        assert shown == (text["name"], text["text_width"], text["text_height"])

    priority = sum(points[label["point"]]["priority"] for label in report["labels"])
    assert priority == report["new"]["total_priority"] >= report["old"]["total_priority"]

    labels = [tuple(label["box"][side] for side in ("left", "top", "right", "bottom")) for label in report["labels"]]
    assert all(0 <= left and 0 <= top and right <= width and bottom <= height for left, top, right, bottom in labels)
    markers = [(p["x"] - (r := p["marker_radius"]), p["y"] - r, p["x"] + r, p["y"] + r) for p in points]
    assert_labels_cover_nothing(labels, markers, cell_size=width // 200)
    return report


def check(width, height, points):
    """Returns how many more labels are shown, as a ratio."""
    report = checked_report(width, height, points)
    return len(report["labels"]) / report["old"]["labels_shown"]


def with_short_name(point):
    """One in four is on two lines."""
    lines = rng.choice([1, 1, 1, 2])
    width, height = max(point["text_width"] // rng.randint(2, 3), 1), min(point["text_height"] * lines, LIMIT)
    return point | dict(short=dict(name="Br.", text_width=width, text_height=height))


def score(report):
    return report["new"]["total_priority"], len(report["labels"]), -len(report.get("shortened", []))


def check_short_names(width, height, points):
    """Returns how many more labels are shown once each point has a short name, as a ratio."""
    before = checked_report(width, height, points)
    after = checked_report(width, height, [with_short_name(point) for point in points])
    assert score(after) >= score(before) and after["old"] == before["old"]
    return len(after["labels"]) / len(before["labels"])


def check_preferences(width, height, points):
    """Returns the share of labels that are in their preferred positions, once each point has one."""
    wanted = rng.choices(POSITIONS, k=len(points))
    before = checked_report(width, height, points)
    after = checked_report(width, height, [p | dict(preferred_position=w) for p, w in zip(points, wanted)])
    assert score(after) >= score(before) and after["old"] == before["old"]
    for entry in after["omitted"] + after.get("shortened", []):
        assert [blocked["position"] for blocked in entry["blocked"]] in (POSITIONS, POSITIONS * 2)
    return sum(label["position"] == wanted[label["point"]] for label in after["labels"]) / len(after["labels"])


assert check(*country()) > 1.1
assert check(*one_street()) > 1.1
check(*one_address())
check(*extremes())
check(*icons_and_titles())

# The search draws random numbers and uses several cores, but the same map gets the same output.
city = 1500, 1500, [branch(rng.uniform(0, 1500), rng.uniform(0, 1500)) for _ in range(1500)]
assert output_for(*city) == output_for(*city)

# This takes about a second, for both runs and their checks.
start = time.monotonic()
assert check_short_names(*country(4600, 3200, count=3000)) > 1.1
assert time.monotonic() - start < 15

assert check_short_names(*one_street()) > 1.1
check_short_names(*one_address())
check_short_names(*extremes())

# By chance alone, one label in eight would be in its preferred position.
assert check_preferences(*country(4600, 3200, count=3000)) > 0.3
for width, height, points in [country(4600, 3200, count=3000), one_address(), extremes()]:
    check_preferences(width, height, [with_short_name(point) for point in points])


def seconds_for(width, height, points):
    start = time.monotonic()
    output_for(width, height, points)
    return time.monotonic() - start


# A crowded street takes about as long in hundredths of a pixel as in whole ones.
whole, fine = seconds_for(*long_street(unit=1)), seconds_for(*long_street(unit=100))
assert fine < 3 * whole, (whole, fine)
