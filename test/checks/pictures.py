"""Compares every picture of the desk, on both pages, with a replay."""
import random
import re

from support.geometry import along, contains, distance, edges, middle
from support.key_page import ringed_desk
from support.replay import CAT, history, look
from support.svg import ROUNDING, of_class, polygons, position, words

SHADOW = 0.7 + 0.9j


def is_drawn(pieces, spot):
    """Rounding leaves cracks between the pieces, so this tries a few spots."""
    return any(contains(piece, spot + step) for piece in pieces for step in (0, 0.002, 0.002j))


def check_paper_and_ink(papers, prints, events):
    pieces = {paper.get("fill"): polygons(paper) for paper in papers}
    ink = polygons(prints)
    spots = [complex(random.uniform(0, 186), random.uniform(0, 170)) for _ in range(150)]

    # Small shapes are easy to miss, so each one that's drawn or buried gets a spot of its own.
    shapes = [*sum(pieces.values(), ink), *(shape for event in events for shape in event.shapes)]
    for spot in spots + [middle(shape) for shape in shapes]:
        if seen := look(events, spot):
            pattern, is_inky = seen
            drawn = [fill for fill in pieces if is_drawn(pieces[fill], spot)]
            assert drawn == ([pattern] if pattern else []), ("paper", spot, drawn, pattern)
            nearby = [piece for piece in ink if abs(piece[0] - spot) < 7]
            assert is_drawn(nearby, spot) == is_inky, ("ink", spot, is_inky)


def burial(sheets, layer, spot):
    """Returns how far a spot is under the sheets that fell after one, or a negative number."""
    return max((later.depth(spot) for later in sheets[layer + 1 :]), default=-1)


def check_outlines(outlines, sheets):
    lines = polygons(outlines)
    for spot in [spot for line in lines for spot in along(*line)]:
        assert any(
            abs(sheet.depth(spot)) < ROUNDING and burial(sheets, layer, spot) < ROUNDING
            for layer, sheet in enumerate(sheets)
        ), ("no edge shows where this line is drawn", spot)
    for layer, sheet in enumerate(sheets):
        for spot in [spot for edge in edges(sheet.shapes[0]) for spot in along(*edge)]:
            if burial(sheets, layer, spot) < -ROUNDING:
                is_on_line = any(distance(spot, *line) < ROUNDING for line in lines)
                assert is_on_line, ("an edge that shows isn't drawn", sheet.name, spot)


def check_shadows(shadows, sheets):
    for spot in map(middle, polygons(shadows)):
        assert any(
            sheet.depth(spot - SHADOW) > -ROUNDING and burial(sheets, layer - 1, spot) < ROUNDING
            for layer, sheet in enumerate(sheets)
        ), ("a shadow falls on its own sheet or a higher one", spot)


def check_labels(labels, events):
    patterns = {event.name: event.pattern for event in events}
    for label in labels:
        assert look(events, position(label)) == (patterns[words(label)], False), words(label)


def check_picture(drawing, events, labeled):
    """Anything that's drawn before the desk's rim has to be accounted for."""
    labels = [mark for mark in drawing if mark.get("class") == "label"]
    drawing = [mark for mark in drawing if mark not in labels]
    rim = next(at for at, mark in enumerate(drawing) if mark.tag.endswith("rect"))
    sheets = [event for event in events if event.name != CAT]
    desk, bottle, *marks = drawing[:rim]
    papers, (shadows, outlines, prints) = marks[: len(sheets)], marks[len(sheets) :]
    assert desk.get("href") == "#desk"
    assert bottle.get("href") == ("#bottle" if len(sheets) == len(events) else "#spill")
    assert [words(label) for label in labels] == sorted(event.name for event in labeled)

    by_letter = sorted(sheets, key=lambda sheet: sheet.name)
    assert [paper.get("fill") for paper in papers] == [sheet.pattern for sheet in by_letter]
    assert not any(mark.get("stroke") for mark in [*papers, shadows, prints])
    assert outlines.get("fill") == "none" and outlines.get("stroke") == prints.get("fill")

    check_paper_and_ink(papers, prints, events)
    check_outlines(outlines, sheets)
    check_shadows(shadows, sheets)
    check_labels(labels, events)
    return drawing[rim + 1 :]


def check_trail_is_whole(cat):
    """When the cat walks nothing is above it, so only the desk's edge may cut a pad."""
    for pad in cat.shapes:
        is_at_edge = any(spot.real in (0, 186) or spot.imag in (0, 170) for spot in pad)
        assert len(pad) == 20 or is_at_edge, pad


def check_pictures(puzzle, key):
    events = history(key)
    sheets = [event for event in events if event.name != CAT]
    [cat] = [event for event in events if event.name == CAT]
    check_trail_is_whole(cat)

    # The sizes in NOTES.md are on the A4 page, so the puzzle's desk has to be at full size.
    assert (puzzle.get("width"), puzzle.get("viewBox")) == ("210mm", "0 0 210 297")
    [drawing] = puzzle.find(".//*[@id='pile']")
    assert re.fullmatch(r"translate\([\d ]+\) scale\(1\)", drawing.get("transform"))
    assert check_picture(drawing, events, sheets) == []

    ringed = ringed_desk(key)
    check_picture(ringed, events, sheets)
    assert {label[0].get("r") for label in of_class(drawing, "label") + of_class(ringed, "label")} == {"4.5"}

    for turn, (drawing, _) in enumerate(of_class(key, "stage")):
        earlier = [event for event in events[:turn] if event is not cat]
        check_picture(drawing, events[: turn + 1], earlier)
