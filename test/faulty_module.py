#!/usr/bin/env python3
"""Runs a copy of the built program, $PROGRAM, whose old module has been made to misbehave.

No valid map makes legacy/first_fit.py do so, but another module may take its place.
"""

import json
import os
import shutil
import subprocess
from pathlib import Path

program = Path(shutil.copy(os.environ["PROGRAM"], ".")).resolve()
shutil.copytree(os.environ["PROGRAM"] + ".foreign", f"{program}.foreign", symlinks=True)
[module] = Path(f"{program}.foreign").glob("*/project/first_fit.py")
original = module.read_text()

POINTS = [
    dict(name="Soho", x=100, y=50, text_width=40, text_height=10, priority=1),
    dict(name="Camden", x=300, y=50, text_width=40, text_height=10, priority=2),
]
WITH_SHORT_NAMES = [point | dict(short=dict(name="X", text_width=9, text_height=10)) for point in POINTS]


def run(change, points=POINTS):
    """Adds some code to the end of the old module, and labels the map."""
    shutil.rmtree(module.parent / "__pycache__", ignore_errors=True)
    module.write_text(f"{original}\nimport os, sys\n{change}\n")
    source = json.dumps(dict(width=400, height=100, points=points))
    return subprocess.run([program], input=source, capture_output=True, text=True, timeout=60)


def is_blamed(change, points=POINTS):
    """Whether the command prints no report, blames the old module and exits with 1."""
    result = run(change, points)
    blames = "more-labels: the old module" in result.stderr
    if (result.returncode, result.stdout, blames) == (1, "", True):
        return True
    print(f"{change!r} exited with {result.returncode}: {result.stderr[:200]!r}")
    return False


def endings():
    """Each way for Python to give up, at each moment that it could."""
    for ending in ["1 / 0", "sys.exit(0)", "sys.exit(2)", "os._exit(0)", "os.abort()"]:
        yield ending  # as it's imported
        yield f"def propose(_): {ending}"
        yield f"def place(*_): {ending}"


def bad_choices():
    for choices in [None, [], [0], [0, 0, 0], [0, 0, None]]:
        yield f"def place(*_): return {choices!r}"
    for choice in [-1, 8, 10**30, 0.5, "0", []]:
        yield f"def place(*_): return [0, {choice!r}]"


def bad_proposals():
    """The old module takes none of these, but the search could."""
    box = [0, 0, 40, 10]
    proposals = [None, ("north", box), (None, box), ("top", box[:3])]
    for side in range(4):
        opposite = box[(side + 2) % 4]
        for edge in [None, "0", 0.5, 10**10, -(10**10), opposite]:
            proposals.append(("top", box[:side] + [edge] + box[side + 1 :]))
    for proposal in proposals:
        yield f"def propose(_): return [{proposal!r}]\ndef place(*_): return [None, None]"


assert run("").returncode == 0
assert all([is_blamed(change) for change in [*endings(), *bad_choices(), *bad_proposals()]])

# It can't take a short box, and is blamed for what goes wrong as it proposes one.
assert run("", WITH_SHORT_NAMES).returncode == 0
assert is_blamed("def place(*_): return [0, 8]", WITH_SHORT_NAMES)
for fault in ["1 / 0", "os.abort()", "[('top', (0, 0, 8, 10))]"]:
    change = f"def propose(point, usual=propose): return {fault} if point.text_width == 9 else usual(point)"
    assert run(change).returncode == 0 and is_blamed(change, WITH_SHORT_NAMES)

raised = run("def place(*_): raise ValueError('out of ink')")
assert raised.stderr == "more-labels: the old module failed: ValueError: out of ink\n", raised

crashed = run("def place(*_): os.abort()")
message = "more-labels: the old module failed: it crashed, or gave a box or a choice that isn't valid\n"
assert crashed.stderr.endswith(message), crashed


def labels(change):
    return json.loads(run(change).stdout)["labels"]


# Whatever the module does to the list that it's given, each name stays beside its own marker.
for edit in [
    "points.sort(key=lambda point: -point.priority)",
    "points.reverse()",
    "points.clear()",
    "points.append(points[0])",
    "points[1] = points[0]",
]:
    assert labels(f"def place(width, height, points): {edit}; return [0, 0]") == labels(""), edit
