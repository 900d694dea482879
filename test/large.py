#!/usr/bin/env python3
"""Runs the built program, $PROGRAM, on large and awkward maps, and checks the JSON that it prints."""

import json
import os
import random
import subprocess
import time
from collections import defaultdict

rng = random.Random()  # It's seeded for each test.
LIMIT = 1_000_000_000
POSITIONS = ["top_right", "top_left", "bottom_right", "bottom_left", "right", "left", "top", "bottom"]


def branch(x, y, unit=1, **fields):
    """`unit` is how many of the map's units make a pixel. `x` and `y` are in pixels."""
    sizes = dict(text_width=rng.randint(30, 80) * unit, text_height=12 * unit, marker_radius=3 * unit)
    return dict(name="Branch", x=int(x * unit), y=int(y * unit), priority=rng.randint(1, 10), **sizes) | fields


# Each kind of map is a function that returns its width, its height and its points.


def country(width=19_000, height=13_000, count=50_000):
    towns = [(rng.uniform(0, width), rng.uniform(0, height), rng.uniform(20, 90)) for _ in range(count // 25)]
    homes = rng.choices(towns, k=count)
    return width, height, [branch(rng.gauss(x, spread), rng.gauss(y, spread)) for x, y, spread in homes]


def region():
    return country(4600, 3200, count=3000)


def city():
    return 1500, 1500, [branch(rng.uniform(0, 1500), rng.uniform(0, 1500)) for _ in range(1500)]


def one_address():
    return 400, 400, [branch(200, 200) for _ in range(5000)]


def crowded_street(count=5000, unit=1):
    """It's 1,200 pixels long, however many branches it has."""
    return 1200 * unit, 400 * unit, [branch(rng.uniform(0, 1200), 200, unit) for _ in range(count)]


def icons_and_titles():
    icon, title = dict(text_width=8, text_height=8), dict(text_width=400, text_height=60)
    sizes = rng.choices([icon, icon, title], k=50_000)
    return 60_000, 60_000, [branch(rng.uniform(0, 60_000), rng.uniform(0, 60_000), **size) for size in sizes]


def extremes():
    places, sizes = [-LIMIT, 0, LIMIT // 2, LIMIT], [1, LIMIT // 3, LIMIT]
    points = [
        branch(x, y, text_width=size, text_height=size, priority=priority)
        for x in places for y in places for size in sizes for priority in (0, LIMIT)
    ]
    return LIMIT, LIMIT, points + [branch(-LIMIT, -LIMIT, marker_radius=LIMIT)]


def with_short_name(point):
    """One in four is on two lines."""
    lines = rng.choice([1, 1, 1, 2])
    width, height = max(point["text_width"] // rng.randint(2, 3), 1), min(point["text_height"] * lines, LIMIT)
    return point | dict(short=dict(name="Br.", text_width=width, text_height=height))


def assert_labels_cover_nothing(labels, markers, cell_size):
    cells = defaultdict(set)
    for is_label, boxes in [(False, markers), (True, labels)]:
        for box in boxes:
            left, top, right, bottom = box
            for column in range(left // cell_size, right // cell_size + 1):
                for row in range(top // cell_size, bottom // cell_size + 1):
                    for l, t, r, b in cells[column, row] if is_label else []:
                        assert r <= left or right <= l or b <= top or bottom <= t, box
                    cells[column, row].add(box)


def output_for(width, height, points):
    source = json.dumps(dict(width=width, height=height, points=points)).encode()
    return subprocess.run([os.environ["PROGRAM"]], input=source, stdout=subprocess.PIPE, check=True, timeout=120).stdout


def seconds_for(width, height, points):
    start = time.monotonic()
    output_for(width, height, points)
    return time.monotonic() - start


def checked_report(width, height, points):
    """Returns the program's report, once it's been checked against the rules of any map."""
    report = json.loads(output_for(width, height, points))

    assert sorted(entry["point"] for entry in report["labels"] + report["omitted"]) == list(range(len(points)))
    for omission in report["omitted"]:
        assert len(omission["blocked"]) == (16 if "short" in points[omission["point"]] else 8)
    shortened = [label["point"] for label in report["labels"] if "is_short" in label]
    assert [entry["point"] for entry in report.get("shortened", [])] == shortened
    for entry in report.get("shortened", []):
        assert len(entry["blocked"]) == 8
        assert not any(b["by"]["kind"] == "label" and b["by"]["point"] == entry["point"] for b in entry["blocked"])
    for label in report["labels"]:
        point, box = points[label["point"]], label["box"]
        text = point["short"] if "is_short" in label else point
        shown = label["name"], box["right"] - box["left"], box["bottom"] - box["top"]
        assert shown == (text["name"], text["text_width"], text["text_height"])

    priority = sum(points[label["point"]]["priority"] for label in report["labels"])
    assert priority == report["new"]["total_priority"] >= report["old"]["total_priority"]

    labels = [tuple(label["box"][side] for side in ("left", "top", "right", "bottom")) for label in report["labels"]]
    assert all(0 <= left and 0 <= top and right <= width and bottom <= height for left, top, right, bottom in labels)
    markers = [(p["x"] - (r := p["marker_radius"]), p["y"] - r, p["x"] + r, p["y"] + r) for p in points]
    assert_labels_cover_nothing(labels, markers, cell_size=width // 200)
    return report


def assert_is_no_worse(after, before):
    def score(report):
        return report["new"]["total_priority"], len(report["labels"]), -len(report.get("shortened", []))

    assert score(after) >= score(before), (score(after), score(before))
    assert after["old"] == before["old"]


def reports_around_short_names(width, height, points):
    """Returns the checked reports from before and after each point gets a short name."""
    before = checked_report(width, height, points)
    after = checked_report(width, height, [with_short_name(point) for point in points])
    assert_is_no_worse(after, before)
    return before, after


def report_with_preferences(width, height, points, wanted):
    """Returns the checked report, once each point prefers its position in `wanted`."""
    preferring = [point | dict(preferred_position=position) for point, position in zip(points, wanted)]
    report = checked_report(width, height, preferring)
    assert_is_no_worse(report, checked_report(width, height, points))
    for entry in report["omitted"] + report.get("shortened", []):
        assert [blocked["position"] for blocked in entry["blocked"]] in (POSITIONS, POSITIONS * 2)
    return report


def test_crowds_show_a_tenth_more_names_than_the_old_module():
    for kind in country, crowded_street:
        report = checked_report(*kind())
        assert len(report["labels"]) / report["old"]["labels_shown"] > 1.1, kind.__name__


def test_awkward_maps_keep_the_rules():
    for kind in one_address, extremes, icons_and_titles:
        checked_report(*kind())


def test_the_same_map_gets_the_same_output():
    """The search draws random numbers and uses several cores."""
    one_city = city()
    assert output_for(*one_city) == output_for(*one_city)


def test_short_names_show_a_tenth_more_names_in_towns_within_seconds():
    """This takes about a second, for both runs and their checks."""
    start = time.monotonic()
    before, after = reports_around_short_names(*region())
    assert len(after["labels"]) / len(before["labels"]) > 1.1
    assert time.monotonic() - start < 15


def test_short_names_show_a_tenth_more_names_on_a_street():
    before, after = reports_around_short_names(*crowded_street())
    assert len(after["labels"]) / len(before["labels"]) > 1.1


def test_short_names_never_make_an_awkward_map_worse():
    for kind in one_address, extremes:
        reports_around_short_names(*kind())


def test_many_labels_get_their_preferred_positions():
    """By chance alone, one in eight would."""
    width, height, points = region()
    wanted = rng.choices(POSITIONS, k=len(points))
    labels = report_with_preferences(width, height, points, wanted)["labels"]
    assert sum(label["position"] == wanted[label["point"]] for label in labels) / len(labels) > 0.3


def test_preferences_never_make_a_map_with_short_names_worse():
    for kind in region, one_address, extremes:
        width, height, points = kind()
        wanted = rng.choices(POSITIONS, k=len(points))
        report_with_preferences(width, height, [with_short_name(point) for point in points], wanted)


def test_a_crowded_street_is_about_as_fast_in_hundredths_of_a_pixel():
    whole, fine = [seconds_for(*crowded_street(count=60_000, unit=unit)) for unit in (1, 100)]
    assert fine < 3 * whole, (whole, fine)


for name, test in list(globals().items()):
    if name.startswith("test_"):
        rng.seed(1)
        test()
