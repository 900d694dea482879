"""The old label placement: propose boxes around each point, and take the first that is free.

A point has x, y, marker_radius, text_width, text_height and priority. A box is a tuple of
(left, top, right, bottom), with y growing downward. Boxes that only touch don't overlap.
"""

from collections import defaultdict
from functools import cached_property
from operator import itemgetter

GAP = 2  # between a marker and its label


def marker_box(point):
    radius = point.marker_radius
    return (point.x - radius, point.y - radius, point.x + radius, point.y + radius)


def propose(point):
    """Returns (position, box) for each place where the label could go, best first."""
    width, height = point.text_width, point.text_height
    distance = point.marker_radius + GAP
    left, center, right = point.x - distance - width, point.x - width // 2, point.x + distance
    above, middle, below = point.y - distance - height, point.y - height // 2, point.y + distance
    corners = [
        ("top_right", right, above),
        ("top_left", left, above),
        ("bottom_right", right, below),
        ("bottom_left", left, below),
        ("right", right, middle),
        ("left", left, middle),
        ("top", center, above),
        ("bottom", center, below),
    ]
    return [(position, (x, y, x + width, y + height)) for position, x, y in corners]


def place(width, height, points):
    """Returns the index of the proposal that each point gets, or None if none was free.

    The highest priority goes first, and ties go in the order given. A label never moves again.
    """
    taken = Taken(points)

    choices = [None] * len(points)
    for index in sorted(range(len(points)), key=lambda index: -points[index].priority):
        for choice, (_, box) in enumerate(propose(points[index])):
            left, top, right, bottom = box
            if left >= 0 and top >= 0 and right <= width and bottom <= height and taken.is_free(box):
                taken.add(box)
                choices[index] = choice
                break
    return choices


def overlaps_any(box, others):
    left, top, right, bottom = box
    for other in others:
        l, t, r, b = other
        if l < right and left < r and t < bottom and top < b:
            if not isinstance(other, Bundle) or overlaps_any(box, other.parts):
                return True
    return False


def bundled(boxes):
    return boxes if len(boxes) <= Bundle.MAX_LOOSE else [Bundle(boxes)]


class Bundle(tuple):
    """The box around many others. One that misses it needn't be compared with any of them."""

    MAX_LOOSE = 16

    def __new__(cls, boxes):
        lows, highs = zip(*[(min(side), max(side)) for side in zip(*boxes)])
        bundle = super().__new__(cls, lows[:2] + highs[2:])
        bundle.boxes = boxes
        bundle.most_varied_side = max(range(4), key=lambda side: highs[side] - lows[side])
        return bundle

    @cached_property
    def parts(self):
        """The middle box, which often settles it, and then those on each side of that."""
        boxes = sorted(self.boxes, key=itemgetter(self.most_varied_side))
        middle = len(boxes) // 2
        return [boxes[middle], *bundled(boxes[:middle]), *bundled(boxes[middle + 1 :])]


class Taken:
    """The markers and the labels so far, filed in grids.

    At scale 1 a cell is the size of a typical label. A box belongs to the finest grid in which it
    spans only a few cells, and is a guest in the coarser ones. Markers may overlap, so a cell can
    have any number of them, and a crowd's are bundled.
    """

    MAX_SPAN = 8  # in cells, either way. It's also the step from one scale to the next.

    def __init__(self, points):
        self.cell_width = median([point.text_width for point in points])
        self.cell_height = median([point.text_height for point in points])
        sizes = {(point.text_width, point.text_height) for point in points}
        sizes |= {(2 * point.marker_radius, 2 * point.marker_radius) for point in points}
        self.scales = {self.scale_of((0, 0, width, height)) for width, height in sizes}
        self.residents = defaultdict(list)
        self.guests = defaultdict(list)
        for box in {marker_box(point) for point in points}:
            self.add(box)
        for grid in self.residents, self.guests:
            for cell, boxes in grid.items():
                grid[cell] = bundled(boxes)

    def add(self, box):
        home = self.scale_of(box)
        for scale in self.scales:
            if scale >= home:
                grid = self.residents if scale == home else self.guests
                for cell in self.cells(box, scale):
                    grid[cell].append(box)

    def is_free(self, box):
        home = self.scale_of(box)
        for scale in self.scales:
            if scale >= home:
                for cell in self.cells(box, scale):
                    if cell in self.residents and overlaps_any(box, self.residents[cell]):
                        return False
                    if scale == home and cell in self.guests and overlaps_any(box, self.guests[cell]):
                        return False
        return True

    def scale_of(self, box):
        left, top, right, bottom = box
        span = max((right - left) // self.cell_width, (bottom - top) // self.cell_height)
        scale = 1
        while span > scale * self.MAX_SPAN:
            scale *= self.MAX_SPAN
        return scale

    def cells(self, box, scale):
        left, top, right, bottom = box
        width, height = self.cell_width * scale, self.cell_height * scale
        columns = range(left // width, right // width + 1)
        rows = range(top // height, bottom // height + 1)
        return [(scale, column, row) for column in columns for row in rows]


def median(sizes):
    return sorted(sizes)[len(sizes) // 2] if sizes else 1
