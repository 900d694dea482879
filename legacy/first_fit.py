"""The old label placement: propose boxes around each point, and take the first that is free.

A point has x, y, marker_radius, text_width, text_height and priority. A box is a tuple of
(left, top, right, bottom), with y growing downward. Boxes that only touch don't overlap.
"""

from box_index import BoxIndex

GAP = 2  # between a marker and its label


def marker_box(point):
    radius = point.marker_radius
    return (point.x - radius, point.y - radius, point.x + radius, point.y + radius)


def propose(point):
    """Returns (position, box) for each place where the label could go, best first."""
    width, height = point.text_width, point.text_height
    distance = point.marker_radius + GAP
    left, center, right = point.x - distance - width, point.x - width // 2, point.x + distance
    above, middle, below = point.y - distance - height, point.y - height // 2, point.y + distance
    corners = [
        ("top_right", right, above),
        ("top_left", left, above),
        ("bottom_right", right, below),
        ("bottom_left", left, below),
        ("right", right, middle),
        ("left", left, middle),
        ("top", center, above),
        ("bottom", center, below),
    ]
    return [(position, (x, y, x + width, y + height)) for position, x, y in corners]


def place(width, height, points):
    """Returns the index of the proposal that each point gets, or None if none was free.

    The highest priority goes first, and ties go in the order given. A label never moves again.
    """
    taken = BoxIndex(
        markers={marker_box(point) for point in points},
        label_sizes=[(point.text_width, point.text_height) for point in points],
    )

    choices = [None] * len(points)
    for index in sorted(range(len(points)), key=lambda index: -points[index].priority):
        for choice, (_, box) in enumerate(propose(points[index])):
            left, top, right, bottom = box
            if left >= 0 and top >= 0 and right <= width and bottom <= height and taken.is_free(box):
                taken.add(box)
                choices[index] = choice
                break
    return choices
