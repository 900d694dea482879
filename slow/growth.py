#!/usr/bin/env python3
"""Checks that time grows about as fast as the map does, for many kinds of map and in any unit.

It takes about a quarter of an hour, and needs a quiet machine:

    stet build && slow/growth.py tmp/main
"""

import itertools
import json
import math
import random
import resource
import subprocess
import sys
import time
from typing import NamedTuple

SMALL, LARGE = 4000, 32_000
MAX_GROWTH = 24  # Linear work would grow by 8, and quadratic by 64.
NOISE = 0.5  # in seconds

# The map's width and height for n points, and where the one at index i is, given two random numbers
# from 0 to 1. Like the sizes below, these are in pixels.
SHAPES = dict(
    scattered=lambda n, i, a, b: (side := int(n**0.5 * 300), side, side * a, side * b),
    row=lambda n, i, a, b: (n * 40 + 80, 60, 40 + i * 40, 30),
    street=lambda n, i, a, b: (1200, 400, 1200 * a, 200),
    wide_street=lambda n, i, a, b: (1200, 400, 1200 * a, 200 + 2 * b),
    avenue=lambda n, i, a, b: (1200, 400, 600, 400 * a),
    diagonal=lambda n, i, a, b: (1200, 400, 1200 * a, 400 * a),
    ring=lambda n, i, a, b: (1200, 400, 600 + 150 * math.cos(a * math.tau), 200 + 150 * math.sin(a * math.tau)),
    address=lambda n, i, a, b: (1200, 400, 600 + a, 200 + b),
)

# The text's width and height, and the marker's radius. Some kinds have a short name's width too.
SIZES = dict(
    names=lambda i, width: (rng.randint(30, 80), 12, 3),
    short_names=lambda i, width: (rng.randint(30, 80), 12, 3, rng.randint(12, 30)),
    mixed=lambda i, width: (8, 8, 3) if i % 3 else (400, 60, 3),
    large_markers=lambda i, width: (10, 4, 60),
    banner=lambda i, width: (rng.randint(30, 80), 12, 3) if i else (width * 9 // 10, 12, 3),
)

PRIORITIES = dict(
    equal=lambda i: 1,
    ranked=lambda i: rng.randint(1, 10) if i else 1_000_000_000,
)

PREFERENCES = dict(
    none=lambda: {},
    sides=lambda: dict(preferred_position=rng.choice(["top_left", "right", "left", "bottom"])),
)


class Kind(NamedTuple):
    """A kind of map. Each field is a key of one of the tables above."""

    shape: str
    sizes: str
    priorities: str = "ranked"
    preferences: str = "none"


def kinds(*options):
    return [Kind(*fields) for fields in itertools.product(*options)]


# The kinds that are timed at both sizes.
GROWING = kinds(["scattered", "row", "street", "address"], SIZES, PRIORITIES, PREFERENCES)

# The kinds that are timed in both units, with how many times as long each may take in hundredths.
CROWDS = dict.fromkeys(kinds(["street", "wide_street", "avenue", "diagonal", "ring", "address"], SIZES), 2) | {
    # In hundredths this one has over 20 times as many distinct markers, each in a dozen of the old
    # module's cells, and a harder tangle to search.
    Kind("diagonal", "large_markers"): 3,
}

rng = random.Random(1)


def make_point(x, y, text_width, text_height, marker_radius, short_width=None):
    point = dict(name="Branch", x=x, y=y, text_width=text_width, text_height=text_height, marker_radius=marker_radius)
    if short_width is not None:
        point["short"] = dict(name="Br.", text_width=short_width, text_height=text_height)
    return point


def make_map(kind, count, unit=1):
    """`unit` is how many of the map's units make a pixel."""
    points = []
    for index in range(count):
        width, height, x, y = SHAPES[kind.shape](count, index, rng.random(), rng.random())
        point = make_point(*[int(pixels * unit) for pixels in (x, y, *SIZES[kind.sizes](index, width))])
        points.append(point | dict(priority=PRIORITIES[kind.priorities](index)) | PREFERENCES[kind.preferences]())
    return json.dumps(dict(width=width * unit, height=height * unit, points=points)).encode()


def clocks():
    """The wall clock sees the Python, and CPU time sees work that's spread over the cores."""
    return time.monotonic(), resource.getrusage(resource.RUSAGE_CHILDREN).ru_utime


def seconds_for(source, timeout):
    start = clocks()
    subprocess.run([sys.argv[1]], input=source, stdout=subprocess.DEVNULL, check=True, timeout=timeout)
    return [after - before for before, after in zip(start, clocks())]


def grows_evenly(kind):
    try:
        limits = [seconds * MAX_GROWTH + NOISE for seconds in seconds_for(make_map(kind, SMALL), 30)]
        spent = seconds_for(make_map(kind, LARGE), limits[0])
    except subprocess.TimeoutExpired:
        return False
    return all(seconds <= limit for seconds, limit in zip(spent, limits))


def is_as_fast_in_finer_units(kind, max_cost):
    whole, fine = [seconds_for(make_map(kind, LARGE, unit), 300)[0] for unit in (1, 100)]
    print(kind.shape, kind.sizes, f"takes {whole:.1f} s in pixels and {fine:.1f} s in hundredths", flush=True)
    return fine <= whole * max_cost + NOISE


slow_in_finer_units = [kind for kind, max_cost in CROWDS.items() if not is_as_fast_in_finer_units(kind, max_cost)]
growing_too_fast = [kind for kind in GROWING if not grows_evenly(kind)]
assert not slow_in_finer_units and not growing_too_fast, (slow_in_finer_units, growing_too_fast)
