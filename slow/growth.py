#!/usr/bin/env python3
"""Checks that time grows about as fast as the map does, for many kinds of map and in any unit.

It takes a few minutes, and needs a quiet machine: stet build && slow/growth.py tmp/main
"""

import itertools
import json
import math
import random
import resource
import subprocess
import sys
import time

SMALL, LARGE = 4000, 32_000
MAX_GROWTH = 24  # Linear work would grow by 8, and quadratic by 64.
MAX_COST_OF_UNIT = 2  # how many times as long a crowd may take in hundredths of a pixel
NOISE = 0.5  # in seconds

# The map's width and height for n points, and where the one at index i is.
PLACES = dict(
    scattered=lambda n, i: (side := int(n**0.5 * 300), side, rng.randrange(side), rng.randrange(side)),
    row=lambda n, i: (n * 40 + 80, 60, 40 + i * 40, 30),
    street=lambda n, i: (1200, 400, rng.randrange(1200), 200),
    address=lambda n, i: (1200, 400, 600, 200),
)

# Where a point is in a crowd, in pixels, given two numbers from 0 to 1.
CROWDS = dict(
    street=lambda a, b: (1200 * a, 200),
    wide_street=lambda a, b: (1200 * a, 200 + 2 * b),
    avenue=lambda a, b: (600, 400 * a),
    diagonal=lambda a, b: (1200 * a, 400 * a),
    ring=lambda a, b: (600 + 150 * math.cos(a * math.tau), 200 + 150 * math.sin(a * math.tau)),
    address=lambda a, b: (600 + a, 200 + b),
)

# The text's width and height, and the marker's radius. Some kinds have a short name's width too.
SIZES = dict(
    names=lambda i, width: (rng.randint(30, 80), 12, 3),
    short_names=lambda i, width: (rng.randint(30, 80), 12, 3, rng.randint(12, 30)),
    mixed=lambda i, width: (8, 8, 3) if i % 3 else (400, 60, 3),
    large_markers=lambda i, width: (10, 4, 60),
    banner=lambda i, width: (rng.randint(30, 80), 12, 3) if i else (width * 9 // 10, 12, 3),
)

PRIORITIES = dict(
    equal=lambda i: 1,
    ranked=lambda i: rng.randint(1, 10) if i else 1_000_000_000,
)

PREFERENCES = dict(
    none=lambda: {},
    sides=lambda: dict(preferred_position=rng.choice(["top_left", "right", "left", "bottom"])),
)

rng = random.Random(1)


def make_point(x, y, sizes):
    point = dict(zip(["text_width", "text_height", "marker_radius", "short"], sizes))
    if "short" in point:
        point["short"] = dict(name="Br.", text_width=point["short"], text_height=point["text_height"])
    return point | dict(name="Branch", x=x, y=y)


def make_map(count, place, size, priority, preference):
    points = []
    for index in range(count):
        width, height, x, y = PLACES[place](count, index)
        point = make_point(x, y, SIZES[size](index, width)) | PREFERENCES[preference]()
        points.append(point | dict(priority=PRIORITIES[priority](index)))
    return json.dumps(dict(width=width, height=height, points=points)).encode()


def make_crowd(unit, crowd, size):
    points = []
    for index in range(LARGE):
        x, y = CROWDS[crowd](rng.random(), rng.random())
        point = make_point(int(x * unit), int(y * unit), [length * unit for length in SIZES[size](index, 1200)])
        points.append(point | dict(priority=PRIORITIES["ranked"](index)))
    return json.dumps(dict(width=1200 * unit, height=400 * unit, points=points)).encode()


def clocks():
    """The wall clock sees the Python, and CPU time sees work that's spread over the cores."""
    return time.monotonic(), resource.getrusage(resource.RUSAGE_CHILDREN).ru_utime


def seconds_for(source, timeout):
    start = clocks()
    subprocess.run([sys.argv[1]], input=source, stdout=subprocess.DEVNULL, check=True, timeout=timeout)
    return [after - before for before, after in zip(start, clocks())]


def grows_evenly(kind):
    try:
        limits = [seconds * MAX_GROWTH + NOISE for seconds in seconds_for(make_map(SMALL, *kind), 30)]
        spent = seconds_for(make_map(LARGE, *kind), limits[0])
    except subprocess.TimeoutExpired:
        return False
    return all(seconds <= limit for seconds, limit in zip(spent, limits))


def is_as_fast_in_finer_units(kind):
    whole, fine = [seconds_for(make_crowd(unit, *kind), 300)[0] for unit in (1, 100)]
    print(*kind, f"takes {whole:.1f} s in pixels and {fine:.1f} s in hundredths", flush=True)

    # In hundredths this one has over 20 times as many distinct markers, each in a dozen of the old
    # module's cells, and a harder tangle to search.
    max_cost = 3 if kind == ("diagonal", "large_markers") else MAX_COST_OF_UNIT
    return fine <= whole * max_cost + NOISE


failed = [kind for kind in itertools.product(CROWDS, SIZES) if not is_as_fast_in_finer_units(kind)]
failed += [kind for kind in itertools.product(PLACES, SIZES, PRIORITIES, PREFERENCES) if not grows_evenly(kind)]
assert not failed, failed
