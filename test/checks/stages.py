"""Measures every label in the stages of a key, on the page and against a replay of its stage."""
import collections
import itertools

from support.geometry import depth
from support.replay import CAT, history
from support.svg import ROUNDING, of_class, position, scale

POINT = 25.4 / 72

Label = collections.namedtuple("Label", "letter at radius size")


def measure(label, at, enlarged=1):
    disc, letter = label
    radius = float(disc.get("r")) + float(disc.get("stroke-width")) / 2
    return Label(letter.text, at, radius * enlarged, float(letter.get("font-size")) * enlarged)


def check_stage(drawing, events):
    labels = [measure(label, position(label)) for label in drawing.findall("./*[@class='label']")]
    if events[-1].name != CAT:
        newest = measure(drawing[-1][0], position(drawing[-1]), scale(drawing[-1]))
        assert all(newest.size > 1.25 * label.size for label in labels)
        labels.append(newest)

    names = [event.name for event in events]
    assert sorted(label.letter for label in labels) == sorted(set(names) - {CAT})
    for label in labels:
        size = label.size * scale(drawing) / POINT
        assert size >= 6, f"{label.letter} is {size:.1f} pt"
        own, *later = events[names.index(label.letter) :]
        assert own.depth(label.at) > label.radius - ROUNDING, f"{label.letter} is off its sheet"
        for event in later:
            room = -max(depth(shape, label.at) for shape in event.shapes)
            assert room > label.radius - ROUNDING, f"{label.letter} strays onto {event.name}"
    for a, b in itertools.combinations(labels, 2):
        assert abs(a.at - b.at) > a.radius + b.radius, f"{a.letter} touches {b.letter}"


def check_stages(key):
    events = history(key)
    for turn, (drawing, _) in enumerate(of_class(key, "stage")):
        check_stage(drawing, events[: turn + 1])
