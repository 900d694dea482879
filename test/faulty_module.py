#!/usr/bin/env python3
"""Runs a copy of the built program, $PROGRAM, whose old module has been made to misbehave.

No valid map makes legacy/first_fit.py do so, but another module may take its place.
"""

import json
import os
import shutil
import subprocess
from pathlib import Path

program = Path(shutil.copy(os.environ["PROGRAM"], ".")).resolve()
shutil.copytree(os.environ["PROGRAM"] + ".foreign", f"{program}.foreign", symlinks=True)
[module] = Path(f"{program}.foreign").glob("*/project/first_fit.py")
original = module.read_text()

POINTS = [
    dict(name="Soho", x=100, y=50, text_width=40, text_height=10, priority=1),
    dict(name="Camden", x=300, y=50, text_width=40, text_height=10, priority=2),
]


def run(change):
    """Adds some code to the end of the old module, and labels the map."""
    shutil.rmtree(module.parent / "__pycache__", ignore_errors=True)
    module.write_text(f"{original}\nimport os, sys\n{change}\n")
    source = json.dumps(dict(width=400, height=100, points=POINTS))
    return subprocess.run([program], input=source, capture_output=True, text=True, timeout=60)


def is_blamed(change):
    """Whether the command prints no report, blames the old module and exits with 1."""
    result = run(change)
    blames = "more-labels: the old module" in result.stderr
    if (result.returncode, result.stdout, blames) == (1, "", True):
        return True
    print(f"{change!r} exited with {result.returncode}: {result.stderr[:200]!r}")
    return False


assert run("").returncode == 0
assert is_blamed("def place(*_): return [8, 0]")
