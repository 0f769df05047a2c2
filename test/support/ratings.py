"""Rates a puzzle from its two pages, by the words in README.md and NOTES.md.

This shares no code with the program, and finds a main piece another way: it slices the desk into
upright strips in which no edges cross, and floods the cells between those edges. The files round
their numbers, so it can misjudge a clue that's within a hair of a limit.
"""
import collections
import itertools

from support.geometry import contains, cross, depth, disc, edges, gap, height, length_inside, middle, overlap, shared_area
from support.puzzle_page import STICKER
from support.reader import WHOLE_PRINT, Reader
from support.replay import CAT, Event

Cell = collections.namedtuple("Cell", "letter strip row corners")


def cells(sheets):
    lines = [edge for sheet in sheets for edge in edges(sheet.shapes[0])]
    cuts = {a.real for a, _ in lines}
    for (a, b), (c, d) in itertools.combinations(lines, 2):
        start, end = cross(d - c, a - c), cross(d - c, b - c)
        if start * end < 0 and cross(b - a, c - a) * cross(b - a, d - a) < 0:
            cuts.add((a + (b - a) * start / (start - end)).real)
    for strip, (left, right) in enumerate(itertools.pairwise(sorted(cuts))):
        x = (left + right) / 2
        across = [(a, b) for a, b in lines if (a.real < x) != (b.real < x)]
        across.sort(key=lambda edge: height(edge, x))
        for row, (top, bottom) in enumerate(itertools.pairwise(across)):
            ends = [(top, left), (top, right), (bottom, right), (bottom, left)]
            corners = [complex(side, height(edge, side)) for edge, side in ends]
            if under := [sheet for sheet in sheets if contains(sheet.shapes[0], middle(corners))]:
                yield Cell(under[-1].name, strip, row, corners)


def are_joined(a, b):
    if a.strip == b.strip:
        return abs(a.row - b.row) == 1
    left, right = sorted([a, b], key=lambda cell: cell.strip)
    top = max(left.corners[1].imag, right.corners[0].imag)
    bottom = min(left.corners[2].imag, right.corners[3].imag)
    return right.strip == left.strip + 1 and bottom - top > 1e-9


def flood(shown, label):
    reached = [max(shown, key=lambda cell: depth(cell.corners, label))]
    for cell in reached:
        reached += [other for other in shown if are_joined(cell, other) and other not in reached]
    return [cell.corners for cell in reached]


class Rater(Reader):
    def __init__(self, events):
        super().__init__(events)
        sheets = [event for event in events if event.name != CAT]
        self.outlines = {sheet.name: sheet.shapes[0] for sheet in sheets}
        stickers = [Event("sticker", [disc(at, STICKER)[1::3]]) for at in self.page.stickers]
        shown = list(cells(sheets + stickers))
        self.main = {
            letter: flood([cell for cell in shown if cell.letter == letter], label)
            for letter, label in self.page.labels.items()
        }

    def paper(self, letter):
        return self.page.papers[self.patterns[letter]]

    def pads(self, center):
        return [pad for pad in self.trail if abs(middle(pad) - center) < 6.2]

    def ink(self, center):
        return [piece for piece in self.page.ink if abs(middle(piece) - center) < 6.2]

    def is_known(self, letter, spot):
        return self.page.clean_paper(self.patterns[letter], spot) >= 90

    def scraps_at(self, spot, letters):
        return sorted(letter for letter in letters if gap(self.main[letter], [spot]) > 0.01)

    def plain_corners(self, lower, upper):
        order, below, above = list(self.outlines), self.outlines[lower], self.outlines[upper]
        thirds = set(order[order.index(lower) + 1 :]) - {upper}
        return [
            at
            for at in above
            if depth(below, at) >= 6
            and shared_area(below, above) >= 80
            and abs(at - self.page.spill) >= 20
            and not self.page.is_covered(at, 6.2)
            and all(abs(at - label) >= 10.5 for label in self.page.labels.values())
            and gap(self.page.ink, [at]) >= 6
            and all(gap(self.paper(third), [at]) >= 6 for third in thirds)
            and all(self.is_known(letter, at) for letter in (lower, upper))
            and not self.scraps_at(at, (lower, upper))
        ]

    def is_plainly_on(self, letter, center):
        return overlap(self.main[letter], self.pads(center)) >= WHOLE_PRINT - 0.1

    def is_plainly_under(self, letter, center):
        pads, outline = self.pads(center), self.outlines[letter]
        hidden = overlap(self.main[letter], pads)
        if not 1 / 3 <= hidden / WHOLE_PRINT <= 2 / 3:
            return False
        order = list(self.outlines)
        later = [self.outlines[other] for other in order[order.index(letter) + 1 :]]
        cut = sum(length_inside(pad, *edge) for pad in pads for edge in edges(outline))
        is_only_cover = overlap([outline], pads) - hidden + overlap(later, pads) < 1e-6
        whole_toes = sum(shared_area(toe, outline) == 0 for toe in pads[1:])
        return cut >= 4 and is_only_cover and whole_toes >= 2

    def plain_spots(self, earlier, later):
        """Returns where a step has a plain clue that counts."""
        if CAT not in (earlier, later):
            return self.plain_corners(earlier, later)
        letter = earlier if later == CAT else later
        is_plain = self.is_plainly_on if later == CAT else self.is_plainly_under
        return [
            at
            for at in self.walk()
            if abs(at - self.page.first_print) > 6.2
            and min(at.real, at.imag, 186 - at.real, 170 - at.imag) > 6.2
            and not self.page.is_covered(at, 6.2)
            and is_plain(letter, at)
            and self.is_known(letter, at)
        ]

    def difficulty(self, earlier, later):
        if self.plain_spots(earlier, later):
            return "plain"
        if CAT in (earlier, later):
            return "middling"
        a, b = self.main[earlier], self.main[later]
        return "tricky" if min(gap(a, sum(b, [])), gap(b, sum(a, []))) >= 3 else "middling"


def level_of(steps):
    return "easy" if set(steps) == {"plain"} else "hard" if steps.count("tricky") >= 2 else "medium"


class LevelReader(Rater):
    def prints_on(self, letter, doubt):
        """If any prints are plain, the key chooses among those alone."""
        counted = super().prints_on(letter, doubt)
        return {at: ink for at, ink in counted.items() if self.is_plainly_on(letter, at)} or counted
