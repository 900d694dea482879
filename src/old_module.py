"""The Python side of old_module.stet."""

import first_fit
from stet import Offer, Position, Proposal, Rect, StoreMap


def proposals(point):
    return [Proposal(Position[position], Rect(*box)) for position, box in first_fit.propose(point)]


def place(map: StoreMap) -> list[Offer]:
    choices = first_fit.place(map.width, map.height, map.points)
    return [Offer(proposals(point), taken) for point, taken in zip(map.points, choices)]
