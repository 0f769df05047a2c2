#!/usr/bin/env python3
"""Solves the built program's puzzles from their SVG alone, and compares the answers with the keys.

This shares no code with the program. Like a reader, it only asks what shows at a spot.
"""
import functools
import xml.etree.ElementTree as xml

from support.geometry import DEGREES, SLACK, area, bounds, contains, disc, dots, edges, polar
from support.key_page import answer_line
from support.program import make
from support.svg import numbers, polygons

CAT = "Smudge"
STICKER = 18


class Page:
    def __init__(self, file):
        root = xml.parse(file)
        pile = root.find(".//*[@id='pile']")
        self.papers = {p.get("fill"): polygons(p) for p in pile.findall(".//*[@class='paper']")}
        self.pieces = [
            (pattern, piece, bounds(piece))
            for pattern, pieces in self.papers.items()
            for piece in pieces
        ]
        self.ink = polygons(pile.find(".//*[@class='prints']"))
        self.labels = {
            label[1].text: complex(*numbers(label.get("transform")))
            for label in pile.findall(".//*[@class='label']")
        }

        # The puddle points the way that the cat set off, so it gives the first print's place.
        x, y, degrees = numbers(pile.find(".//*[@href='#spill']").get("transform"))
        self.spill = complex(x, y)
        self.first_print = self.spill + (17 + 4.2j) * polar(1, degrees)

        # The middle of each sticker, measured from the desk's corner like all the rest.
        corner = complex(*numbers(pile[0].get("transform"))[:2])
        self.stickers = [
            complex(*numbers(sticker[0].get("transform"))[:2]) - corner
            for sticker in root.findall(".//*[@id='sticker']")
        ]

    def is_covered(self, spot, margin=0):
        return any(abs(spot - sticker) < STICKER + margin for sticker in self.stickers)

    def pattern_at(self, spot):
        if self.is_covered(spot):
            return None
        for pattern, piece, (left, right, top, bottom) in self.pieces:
            if left <= spot.real <= right and top <= spot.imag <= bottom and contains(piece, spot):
                return pattern
        return None

    def pattern_around(self, spot):
        """Bridges the cracks, about 0.001 mm wide, that rounding leaves between a sheet's pieces."""
        if pattern := self.pattern_at(spot):
            return pattern
        for step in (0.002, 0.002j):
            pattern = self.pattern_at(spot + step)
            if pattern and pattern == self.pattern_at(spot - step):
                return pattern
        return None

    def is_inky(self, spot):
        if self.is_covered(spot):
            return False
        return any(abs(piece[0] - spot) < 7 and contains(piece, spot) for piece in self.ink)

    def clean_paper(self, pattern, spot):
        """Returns how much of a pattern shows within 12 mm, with no ink, label or sticker on it."""
        marks = self.ink + [disc(label, 4.5) for label in self.labels.values()]
        marks += [disc(sticker, STICKER) for sticker in self.stickers]
        paper, marked = dots(self.papers[pattern], spot), dots(marks, spot)
        near = dots([disc(spot, 12)], spot)
        return area(near[row] & paper[row] & ~marked[row] for row in near)


def read_labels(page):
    """Returns each pattern's letter. A label has to be ringed by clean paper of one pattern."""
    letters = {}
    for letter, center in page.labels.items():
        spots = [center + polar(radius, angle) for radius in (2, 4.5, 6.9) for angle in DEGREES]
        [pattern] = {page.pattern_around(spot) for spot in spots}
        assert not any(map(page.is_inky, spots)), f"ink touches label {letter}"
        letters[pattern] = letter
    assert letters.keys() == page.papers.keys()
    return letters


def wedges(page, center):
    """Returns the angle of each pattern that fans out from a spot, unbroken for nearly 6 mm."""
    rings = [
        [page.pattern_around(center + polar(radius, angle)) for angle in DEGREES]
        for radius in (1, 3, 5.9)
    ]
    return {
        pattern: rings[0].count(pattern) * DEGREES.step
        for pattern in set(rings[0]) - {None}
        # A ray along either side of a wedge may stray across it, since the file rounds its numbers.
        if sum(0 < ray.count(pattern) < len(rings) for ray in zip(*rings)) <= 2
    }


def overlap_clues(page):
    corners = {corner for pieces in page.papers.values() for piece in pieces for corner in piece}
    for corner in corners:
        if any(abs(corner - label) < 10.4 for label in page.labels.values()):
            continue
        if any(abs(corner - spot) < 5.9 for piece in page.ink for spot in piece):
            continue
        if abs(corner - page.spill) < 19.99:
            continue
        fan = wedges(page, corner)
        for upper, top in fan.items():
            for lower, bottom in fan.items():
                is_corner = abs(top - 90) <= 3 and abs(bottom - 270) <= 3
                is_crossing = abs(top - 180) <= 3 and 9 <= abs(bottom - 90) <= 63
                if (is_corner or is_crossing) and all(
                    page.clean_paper(pattern, corner) > 90 - SLACK for pattern in (lower, upper)
                ):
                    yield lower, upper


def ink_clues(page):
    inked = {pattern: 0 for pattern in [None, *page.papers]}
    cut = dict(inked)
    grid = [complex(x + 0.3, y + 0.4) / 2 for x in range(-14, 14) for y in range(-14, 14)]
    for piece in page.ink:
        if all(abs(corner - page.first_print) < 6.2 for corner in piece):
            continue
        for offset in grid:
            if contains(piece, piece[0] + offset):
                inked[page.pattern_at(piece[0] + offset)] += 0.25
        for a, b in edges(piece):
            middle, inward = (a + b) / 2, 0.02j * (b - a) / abs(b - a)
            beyond = page.pattern_at(middle - inward)
            if beyond != page.pattern_at(middle + inward) and not page.is_inky(middle - inward):
                cut[beyond] += abs(b - a)
    yield from ((pattern, CAT) for pattern in page.papers if inked[pattern] >= 15)
    yield from ((CAT, pattern) for pattern in page.papers if cut[pattern] >= 3.9)


def solutions(page):
    names = {CAT: CAT, **read_labels(page)}
    clues = {(names[a], names[b]) for a, b in [*overlap_clues(page), *ink_clues(page)]}

    @functools.cache
    def orders(left):
        if not left:
            return [[]]
        ready = [event for event in left if not any((other, event) in clues for other in left)]
        return [[event] + rest for event in ready for rest in orders(left - {event})]

    return orders(frozenset(names.values()))


def check(seed, sheets):
    _, key = make(seed, sheets)
    answer = answer_line(key).split(", ")
    assert len(answer) == sheets + 1 and CAT in answer[1:-1], (seed, sheets, answer)
    found = solutions(Page("puzzle.svg"))
    assert found == [answer], (seed, sheets, answer, found[:3])


if __name__ == "__main__":
    for sheets in range(3, 13):
        check(0, sheets)
    check(2**64 - 1, 12)
    check(44, 9)  # A probe under label C falls in a crack.
    check(146, 12)  # A's corner touches K's edge, so C beside them could pass for the upper sheet.
