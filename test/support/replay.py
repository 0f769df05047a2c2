"""Reads back what happened from the stages of a key, and replays it one spot at a time.

A stage gives the whole outline of the sheet that has just fallen, or the whole trail. So this knows
what's buried, and shares no code with the program.
"""
from support.geometry import depth
from support.svg import ROUNDING, of_class, polygons, position, words

CAT = "Smudge"


class Event:
    """A sheet has one shape and a pattern. The cat has a shape for each pad."""

    def __init__(self, name, shapes, pattern=None):
        self.name, self.shapes, self.pattern = name, shapes, pattern

    def depth(self, spot):
        reach = 7 if self.name == CAT else 300
        near = [shape for shape in self.shapes if abs(shape[0] - spot) < reach]
        return max((depth(shape, spot) for shape in near), default=-1)


def history(key):
    events = []
    for number, (drawing, caption) in enumerate(of_class(key, "stage"), 1):
        if words(caption) == f"{number}. {CAT} walks":
            events.append(Event(CAT, polygons(of_class(drawing, "prints")[0])))
            continue
        *_, bold_outline, bold_label = (mark for mark in drawing if mark.get("class") != "label")
        letter = words(bold_label)
        assert words(caption) == f"{number}. {letter} falls"
        known = {event.pattern for event in events}
        [pattern] = {paper.get("fill") for paper in of_class(drawing, "paper")} - known
        events.append(Event(letter, polygons(bold_outline), pattern))
        assert events[-1].depth(position(bold_label)) > 4.5 * 2.8, f"{letter} is off its sheet"
    return events


def look(events, spot):
    """Returns the pattern at a spot and whether it's inky, or None if it's too near an edge."""
    is_inky = False
    for event in reversed(events):
        inside = event.depth(spot)
        if abs(inside) < ROUNDING:
            return None
        if inside > 0 and event.name != CAT:
            return event.pattern, is_inky
        is_inky = is_inky or inside > 0
    return None, is_inky
