"""Reads back what happened from the stages of a key, and replays it one spot at a time.

A stage gives the whole outline of the sheet that has just fallen, or the whole trail. So this knows
what's buried, and shares no code with the program.
"""
import os
import subprocess
import xml.etree.ElementTree as xml

from solve_pages import CAT, contains, edges, numbers, polygons

# Each is a seed and a number of sheets.
CASES = [
    *((2, sheets) for sheets in range(3, 13)),
    *((27, 7), (1000, 4), (4572, 7), (1043, 9), (1000, 3), (1055, 4)),  # The owner's cases.
    (79, 7),  # One print is two clues.
    (882, 7),  # Three rings crowd together, and the roomiest spot for a number is by the wrong one.
    (766, 7),  # The only good spots for a number are in a narrow gap.
    (40, 3),  # A rounding crack runs out from a ringed corner.
    (325, 7),  # A buried edge passes under the very middle of a label.
]

# The files round their numbers to 0.001 mm, and their angles to 0.001°.
ROUNDING = 0.005


def make(seed, sheets, level=None, answer_page=None):
    """Returns the roots of the puzzle and the key."""
    options = f"--seed {seed} --sheets {sheets} --out puzzle.svg --key key.svg"
    if level:
        options += f" --level {level}"
    if answer_page:
        options += f" --answer-page {answer_page}"
    print(options, flush=True)
    assert subprocess.check_output([os.environ["PROGRAM"], *options.split()]) == b""
    return xml.parse("puzzle.svg").getroot(), xml.parse("key.svg").getroot()


def of_class(parent, name):
    return parent.findall(f".//*[@class='{name}']")


def words(element):
    return "".join(element.itertext()).strip()


def position(element):
    return complex(*numbers(element.get("transform"))[:2])


def middle(polygon):
    return sum(polygon) / len(polygon)


def distance(spot, a, b):
    along = ((spot - a) / (b - a)).real if a != b else 0
    return abs(spot - a - (b - a) * min(max(along, 0), 1))


def depth(polygon, spot):
    """Returns how far inside the polygon a spot is, which is negative if it's outside."""
    nearest = min(distance(spot, a, b) for a, b in edges(polygon))
    return nearest if contains(polygon, spot) else -nearest


class Event:
    """A sheet has one shape and a pattern. The cat has a shape for each pad."""

    def __init__(self, name, shapes, pattern=None):
        self.name, self.shapes, self.pattern = name, shapes, pattern

    def depth(self, spot):
        reach = 7 if self.name == CAT else 300
        near = [shape for shape in self.shapes if abs(shape[0] - spot) < reach]
        return max((depth(shape, spot) for shape in near), default=-1)


def history(key):
    events = []
    for number, (drawing, caption) in enumerate(of_class(key, "stage"), 1):
        if words(caption) == f"{number}. {CAT} walks":
            events.append(Event(CAT, polygons(of_class(drawing, "prints")[0])))
            continue
        *_, bold_outline, bold_label = (mark for mark in drawing if mark.get("class") != "label")
        letter = words(bold_label)
        assert words(caption) == f"{number}. {letter} falls"
        known = {event.pattern for event in events}
        [pattern] = {paper.get("fill") for paper in of_class(drawing, "paper")} - known
        events.append(Event(letter, polygons(bold_outline), pattern))
        assert events[-1].depth(position(bold_label)) > 4.5 * 2.8, f"{letter} is off its sheet"
    return events


def look(events, spot):
    """Returns the pattern at a spot and whether it's inky, or None if it's too near an edge."""
    is_inky = False
    for event in reversed(events):
        inside = event.depth(spot)
        if abs(inside) < ROUNDING:
            return None
        if inside > 0 and event.name != CAT:
            return event.pattern, is_inky
        is_inky = is_inky or inside > 0
    return None, is_inky
