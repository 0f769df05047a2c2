"""Reads the puzzle from its SVG alone. Like a reader, it only asks what shows at a spot."""
import xml.etree.ElementTree as xml

from support.geometry import DEGREES, area, bounds, contains, disc, dots, polar
from support.svg import numbers, polygons

STICKER = 18


class Page:
    def __init__(self, file):
        root = xml.parse(file)
        pile = root.find(".//*[@id='pile']")
        self.papers = {p.get("fill"): polygons(p) for p in pile.findall(".//*[@class='paper']")}
        self.pieces = [
            (pattern, piece, bounds(piece))
            for pattern, pieces in self.papers.items()
            for piece in pieces
        ]
        self.ink = polygons(pile.find(".//*[@class='prints']"))
        self.labels = {
            label[1].text: complex(*numbers(label.get("transform")))
            for label in pile.findall(".//*[@class='label']")
        }

        # The puddle points the way that the cat set off, so it gives the first print's place.
        x, y, degrees = numbers(pile.find(".//*[@href='#spill']").get("transform"))
        self.spill = complex(x, y)
        self.first_print = self.spill + (17 + 4.2j) * polar(1, degrees)

        # The middle of each sticker, measured from the desk's corner like all the rest.
        corner = complex(*numbers(pile[0].get("transform"))[:2])
        self.stickers = [
            complex(*numbers(sticker[0].get("transform"))[:2]) - corner
            for sticker in root.findall(".//*[@id='sticker']")
        ]

    def is_covered(self, spot, margin=0):
        return any(abs(spot - sticker) < STICKER + margin for sticker in self.stickers)

    def pattern_at(self, spot):
        if self.is_covered(spot):
            return None
        for pattern, piece, (left, right, top, bottom) in self.pieces:
            if left <= spot.real <= right and top <= spot.imag <= bottom and contains(piece, spot):
                return pattern
        return None

    def pattern_around(self, spot):
        """Bridges the cracks, about 0.001 mm wide, that rounding leaves between a sheet's pieces."""
        if pattern := self.pattern_at(spot):
            return pattern
        for step in (0.002, 0.002j):
            pattern = self.pattern_at(spot + step)
            if pattern and pattern == self.pattern_at(spot - step):
                return pattern
        return None

    def is_inky(self, spot):
        if self.is_covered(spot):
            return False
        return any(abs(piece[0] - spot) < 7 and contains(piece, spot) for piece in self.ink)

    def clean_paper(self, pattern, spot):
        """Returns how much of a pattern shows within 12 mm, with no ink, label or sticker on it."""
        marks = self.ink + [disc(label, 4.5) for label in self.labels.values()]
        marks += [disc(sticker, STICKER) for sticker in self.stickers]
        paper, marked = dots(self.papers[pattern], spot), dots(marks, spot)
        near = dots([disc(spot, 12)], spot)
        return area(near[row] & paper[row] & ~marked[row] for row in near)


def read_labels(page):
    """Returns each pattern's letter. A label has to be ringed by clean paper of one pattern."""
    letters = {}
    for letter, center in page.labels.items():
        spots = [center + polar(radius, angle) for radius in (2, 4.5, 6.9) for angle in DEGREES]
        [pattern] = {page.pattern_around(spot) for spot in spots}
        assert not any(map(page.is_inky, spots)), f"ink touches label {letter}"
        letters[pattern] = letter
    assert letters.keys() == page.papers.keys()
    return letters


def wedges(page, center):
    """Returns the angle of each pattern that fans out from a spot, unbroken for nearly 6 mm."""
    rings = [
        [page.pattern_around(center + polar(radius, angle)) for angle in DEGREES]
        for radius in (1, 3, 5.9)
    ]
    return {
        pattern: rings[0].count(pattern) * DEGREES.step
        for pattern in set(rings[0]) - {None}
        # A ray along either side of a wedge may stray across it, since the file rounds its numbers.
        if sum(0 < ray.count(pattern) < len(rings) for ray in zip(*rings)) <= 2
    }
