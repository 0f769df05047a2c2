#!/usr/bin/env python3
"""Follows each sentence of the key to the ring nearest its number, and looks there in the puzzle."""
import re

from replay import CASES, history, make, position, words
from solve_pages import CAT, SLACK, Page, contains, read_labels, wedges

RING, BADGE = 7, 4.2

# A third of a print, less what counting spots may miss.
NOTICEABLE = 0.31


def circles(parent, radius):
    return [group for group in parent if len(group) and group[0].get("r") == str(radius)]


def sentences(key):
    """Returns the list beside the picture, in which each sentence follows its number."""
    rows = [(badge, key[list(key).index(badge) + 1]) for badge in circles(key, BADGE)]
    for number, (badge, sentence) in enumerate(rows, 1):
        assert words(badge) == str(number)
        assert abs(position(badge).imag - float(sentence.get("y"))) < 2
    return [words(sentence) for _, sentence in rows]


class Reader:
    def __init__(self, events):
        self.page = Page("puzzle.svg")
        self.letters = read_labels(self.page)
        self.patterns = {letter: pattern for pattern, letter in self.letters.items()}
        [self.trail] = [event.shapes for event in events if event.name == CAT]

    def fan(self, center):
        return {self.letters[fill]: angle for fill, angle in wedges(self.page, center).items()}

    def print_at(self, center):
        """Returns the letter and the ink that show at spots all over the print inside a ring."""
        pads = [pad for pad in self.trail if all(abs(spot - center) < RING for spot in pad)]
        if len(pads) != 5:
            return []
        grid = [center + complex(x, y) / 5 for x in range(-35, 35) for y in range(-35, 35)]
        spots = [spot for spot in grid if any(contains(pad, spot) for pad in pads)]
        return [(self.letters.get(self.page.pattern_at(s)), self.page.is_inky(s)) for s in spots]

    def sees(self, sentence, center):
        """Whether the sentence is true of what shows inside a ring."""
        if said := re.fullmatch(r"(.) has a corner on top of (.)\.", sentence):
            top, bottom = (self.fan(center).get(letter, 0) for letter in said.groups())
            return abs(top - 90) <= 3 and abs(bottom - 270) <= 3
        if said := re.fullmatch(r"(.) lies across the edge of (.)\.", sentence):
            top, bottom = (self.fan(center).get(letter, 0) for letter in said.groups())
            return abs(top - 180) <= 3 and 6 <= abs(bottom - 90) <= 63

        found = self.print_at(center)
        enough = NOTICEABLE * len(found)
        if said := re.fullmatch(CAT + r" left a print on (.)\.", sentence):
            return found.count((said[1], True)) > enough
        [letter] = re.fullmatch(r"(.) hides part of a print\.", sentence).groups()
        return found.count((letter, False)) > enough and sum(ink for _, ink in found) > enough


def check(key):
    events = history(key)
    order = [event.name for event in events]
    assert words(key.find(".//*[@id='answer']")) == ", ".join(order)

    first, *steps = sentences(key)
    assert first == f"{order[0]} fell on the bare desk."

    drawing = key.find("./*/*[@href='#desk']/..")
    rings = [position(ring) for ring in circles(drawing, RING)]
    badges = {int(words(badge)): position(badge) for badge in circles(drawing, BADGE)}
    assert len(steps) == len(rings) == len(order) - 1
    assert sorted(badges) == list(range(2, len(order) + 1))

    reader = Reader(events)
    assert reader.print_at(reader.page.first_print), "the first print isn't where it's looked for"
    for number, sentence in enumerate(steps, 2):
        named = re.findall(rf"\b(?:[A-L]|{CAT})\b", sentence.replace("of a print", CAT))
        assert named == [order[number - 1], order[number - 2]], (sentence, order)
        ring = min(rings, key=lambda ring: abs(ring - badges[number]))
        assert RING < abs(ring - badges[number]) < RING + BADGE, f"{number} is off its ring"
        assert reader.sees(sentence, ring), (number, sentence)
        assert abs(ring - reader.page.first_print) > RING, f"{number} rings the first print"
        for letter in set(named) - {CAT}:
            clean = reader.page.clean_paper(reader.patterns[letter], ring)
            assert clean > 90 - SLACK, f"{letter} shows {clean:.1f} mm² of clean paper at {number}"


if __name__ == "__main__":
    for case in CASES:
        _, key = make(*case)
        check(key)
