"""Tells first_fit.py whether a box is free, without comparing it with every box that's taken.

Nothing here affects which box a label gets, only how long it takes to find.
"""

from collections import defaultdict
from functools import cached_property
from operator import itemgetter

MAX_SPAN = 8  # of a box, in cells, either way. It's also the step from one scale to the next.
MAX_LOOSE = 16  # More boxes than this are worth bundling.


class BoxIndex:
    """The markers and the labels so far, filed in grids.

    At scale 1 a cell is the size of a typical label. A box is a resident of the finest grid in which
    it spans only a few cells, and a guest in the coarser ones.
    """

    def __init__(self, markers, label_sizes):
        """`label_sizes` has the width and height of every box that will be tried or added."""
        self.cell_width = median([width for width, _ in label_sizes])
        self.cell_height = median([height for _, height in label_sizes])
        sizes = set(label_sizes) | {(right - left, bottom - top) for left, top, right, bottom in markers}
        self.scales = {self.scale_of((0, 0, width, height)) for width, height in sizes}
        self.residents, self.guests = Grid(), Grid()
        for box in markers:
            self.add(box)

        # Markers may overlap, so a cell can have any number of them. The labels that are added later
        # stay loose, since they never overlap, and so a cell only gets as many as fit in it. That's
        # a few, unless they're far smaller than the cell.
        self.residents.bundle_crowds()
        self.guests.bundle_crowds()

    def add(self, box):
        home = self.scale_of(box)
        for scale in self.scales:
            if scale >= home:
                grid = self.residents if scale == home else self.guests
                for cell in self.cells(box, scale):
                    grid.loose[cell].append(box)

    def is_free(self, box):
        home = self.scale_of(box)
        for scale in self.scales:
            if scale >= home:
                cells = self.cells(box, scale)
                if self.residents.overlaps(box, cells) or (scale == home and self.guests.overlaps(box, cells)):
                    return False
        return True

    def scale_of(self, box):
        left, top, right, bottom = box
        across, down = (right - left) // self.cell_width, (bottom - top) // self.cell_height
        scale = 1
        while across > scale * MAX_SPAN or down > scale * MAX_SPAN:
            scale *= MAX_SPAN
        return scale

    def cells(self, box, scale):
        left, top, right, bottom = box
        width, height = self.cell_width * scale, self.cell_height * scale
        columns = range(left // width, right // width + 1)
        rows = range(top // height, bottom // height + 1)
        return [(scale, column, row) for column in columns for row in rows]


class Grid:
    """The boxes in each cell. A cell may have some that are loose, and one bundle."""

    def __init__(self):
        self.loose = defaultdict(list)
        self.bundles = {}

    def bundle_crowds(self):
        for cell in [cell for cell, boxes in self.loose.items() if len(boxes) > MAX_LOOSE]:
            self.bundles[cell] = Bundle(self.loose.pop(cell))

    def overlaps(self, box, cells):
        for cell in cells:
            if cell in self.loose and overlaps_any(box, self.loose[cell]):
                return True
            if self.bundles and cell in self.bundles and self.bundles[cell].overlaps(box):
                return True
        return False


class Bundle:
    """Many boxes. One that misses their `bounds` needn't be compared with any of them."""

    def __init__(self, boxes):
        lows, highs = zip(*[(min(side), max(side)) for side in zip(*boxes)])
        self.boxes = boxes
        self.bounds = lows[:2] + highs[2:]
        self.most_varied_side = max(range(4), key=lambda side: highs[side] - lows[side])

    def overlaps(self, box):
        left, top, right, bottom = box
        l, t, r, b = self.bounds
        if not (l < right and left < r and t < bottom and top < b):
            return False
        loose, bundles = self.parts
        if overlaps_any(box, loose):
            return True
        for bundle in bundles:
            if bundle.overlaps(box):
                return True
        return False

    @cached_property
    def parts(self):
        """The middle box often settles it, so it's loose. Each half is a bundle, unless it's small."""
        boxes = sorted(self.boxes, key=itemgetter(self.most_varied_side))
        middle = len(boxes) // 2
        loose, bundles = [boxes[middle]], []
        for half in boxes[:middle], boxes[middle + 1 :]:
            if len(half) > MAX_LOOSE:
                bundles.append(Bundle(half))
            else:
                loose += half
        return loose, bundles


def overlaps_any(box, others):
    left, top, right, bottom = box
    for l, t, r, b in others:
        if l < right and left < r and t < bottom and top < b:
            return True
    return False


def median(sizes):
    return sorted(sizes)[len(sizes) // 2] if sizes else 1
