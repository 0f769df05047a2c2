"""Finds the clues that show on a puzzle's page, and every order that fits them."""
import functools

from support.geometry import SLACK, contains, edges
from support.puzzle_page import read_labels, wedges
from support.replay import CAT


def overlap_clues(page):
    corners = {corner for pieces in page.papers.values() for piece in pieces for corner in piece}
    for corner in corners:
        if any(abs(corner - label) < 10.4 for label in page.labels.values()):
            continue
        if any(abs(corner - spot) < 5.9 for piece in page.ink for spot in piece):
            continue
        if abs(corner - page.spill) < 19.99:
            continue
        fan = wedges(page, corner)
        for upper, top in fan.items():
            for lower, bottom in fan.items():
                is_corner = abs(top - 90) <= 3 and abs(bottom - 270) <= 3
                is_crossing = abs(top - 180) <= 3 and 9 <= abs(bottom - 90) <= 63
                if (is_corner or is_crossing) and all(
                    page.clean_paper(pattern, corner) > 90 - SLACK for pattern in (lower, upper)
                ):
                    yield lower, upper


def ink_clues(page):
    inked = {pattern: 0 for pattern in [None, *page.papers]}
    cut = dict(inked)
    grid = [complex(x + 0.3, y + 0.4) / 2 for x in range(-14, 14) for y in range(-14, 14)]
    for piece in page.ink:
        if all(abs(corner - page.first_print) < 6.2 for corner in piece):
            continue
        for offset in grid:
            if contains(piece, piece[0] + offset):
                inked[page.pattern_at(piece[0] + offset)] += 0.25
        for a, b in edges(piece):
            middle, inward = (a + b) / 2, 0.02j * (b - a) / abs(b - a)
            beyond = page.pattern_at(middle - inward)
            if beyond != page.pattern_at(middle + inward) and not page.is_inky(middle - inward):
                cut[beyond] += abs(b - a)
    yield from ((pattern, CAT) for pattern in page.papers if inked[pattern] >= 15)
    yield from ((CAT, pattern) for pattern in page.papers if cut[pattern] >= 3.9)


def solutions(page):
    names = {CAT: CAT, **read_labels(page)}
    clues = {(names[a], names[b]) for a, b in [*overlap_clues(page), *ink_clues(page)]}

    @functools.cache
    def orders(left):
        if not left:
            return [[]]
        ready = [event for event in left if not any((other, event) in clues for other in left)]
        return [[event] + rest for event in ready for rest in orders(left - {event})]

    return orders(frozenset(names.values()))
