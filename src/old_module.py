"""The Python side of old_module.stet."""

from stet import Offer, Position, Proposal, Rect, StoreMap


def place(map: StoreMap) -> list[Offer]:
    # An import that failed at the top would stop the command before it could blame the module.
    import first_fit

    # It gets a copy of the list, whose order says which point each offer is for.
    choices = first_fit.place(map.width, map.height, list(map.points))
    if len(choices) != len(map.points):
        raise ValueError(f"it answered for {len(choices)} points, and the map has {len(map.points)}")

    return [offer(first_fit.propose, point, taken) for point, taken in zip(map.points, choices)]


def offer(propose, point, taken):
    proposals = convert(propose(point), is_short=False)
    if (short := point.short) is not None:
        resized = point._replace(text_width=short.text_width, text_height=short.text_height)
        proposals += convert(propose(resized), is_short=True)
    return Offer(proposals, taken)


def convert(proposals, is_short):
    return [Proposal(Position[position], Rect(*box), is_short) for position, box in proposals]
