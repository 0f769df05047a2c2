#!/usr/bin/env python3
"""Follows each sentence of the key to the ring nearest its number, and looks there in the puzzle."""
import re

from replay import CASES, history
from solve_pages import CAT, Page, read_labels, wedges
from support.geometry import SLACK, contains, middle, shared_area
from support.key_page import BADGE, RING, answer_line, badges_in, ring_centers, ringed_desk, sentences
from support.program import make
from support.svg import ROUNDING, position, words

# A third of a print, less what counting spots may miss.
NOTICEABLE = 0.31

# A whole print's ink in square millimeters, and how far the file's rounding may move such an area.
WHOLE_PRINT, INK_SLACK = 49.43, 0.04


class Reader:
    def __init__(self, events):
        self.page = Page("puzzle.svg")
        self.letters = read_labels(self.page)
        self.patterns = {letter: pattern for pattern, letter in self.letters.items()}
        [self.trail] = [event.shapes for event in events if event.name == CAT]

    def fan(self, center):
        return {self.letters[fill]: angle for fill, angle in wedges(self.page, center).items()}

    def print_at(self, center):
        """Returns the letter and the ink that show at spots all over the print inside a ring."""
        pads = [pad for pad in self.trail if all(abs(spot - center) < RING for spot in pad)]
        if len(pads) != 5:
            return []
        grid = [center + complex(x, y) / 5 for x in range(-35, 35) for y in range(-35, 35)]
        spots = [spot for spot in grid if any(contains(pad, spot) for pad in pads)]
        return [(self.letters.get(self.page.pattern_at(s)), self.page.is_inky(s)) for s in spots]

    def walk(self):
        """Returns the middle of each print whose heel is on the desk, in order."""
        heels = [pad for pad in self.trail if len(pad) == 20 and shared_area(pad, pad) > 24.7]
        return [middle(heel) + 2.1 * (heel[0] - heel[10]) / 5 for heel in heels]

    def ink_on(self, letter, center):
        pads = [pad for pad in self.trail if abs(middle(pad) - center) < 6.2]
        pieces = self.page.papers[self.patterns[letter]]
        return sum(shared_area(piece, pad) for piece in pieces for pad in pads)

    def prints_on(self, letter, doubt):
        """Returns each print that counts, and its ink. `doubt` is 1 to let in close calls, or -1."""
        return {
            at: ink
            for at in self.walk()
            if abs(at - self.page.first_print) > RING
            and min(at.real, at.imag, 186 - at.real, 170 - at.imag) + doubt * ROUNDING > 6.2
            and (ink := self.ink_on(letter, at)) + doubt * INK_SLACK > WHOLE_PRINT / 3
            and self.page.clean_paper(self.patterns[letter], at) + doubt * SLACK > 90
        }

    def check_best_print(self, letter, ring):
        possible, certain = self.prints_on(letter, 1), self.prints_on(letter, -1)
        walk = list(possible)
        [step] = [step for step, at in enumerate(walk) if abs(at - ring) < ROUNDING]
        ringed, most = possible[walk[step]], max(possible.values())
        for at, ink in certain.items():
            assert ink - ringed < 0.1 + INK_SLACK, f"{ringed:.2f} mm² is ringed, and not {ink:.2f}"
            if at in walk[:step]:
                assert most - ink > 0.1 - INK_SLACK, f"an earlier print on {letter} is as good"

    def sees(self, sentence, center):
        """Whether the sentence is true of what shows inside a ring."""
        if said := re.fullmatch(r"(.) has a corner on top of (.)\.", sentence):
            top, bottom = (self.fan(center).get(letter, 0) for letter in said.groups())
            return abs(top - 90) <= 3 and abs(bottom - 270) <= 3
        if said := re.fullmatch(r"(.) lies across the edge of (.)\.", sentence):
            top, bottom = (self.fan(center).get(letter, 0) for letter in said.groups())
            return abs(top - 180) <= 3 and 6 <= abs(bottom - 90) <= 63

        found = self.print_at(center)
        enough = NOTICEABLE * len(found)
        if said := re.fullmatch(CAT + r" left a print on (.)\.", sentence):
            return found.count((said[1], True)) > enough
        [letter] = re.fullmatch(r"(.) hides part of a print\.", sentence).groups()
        return found.count((letter, False)) > enough and sum(ink for _, ink in found) > enough


def check(key, reader_class=Reader):
    events = history(key)
    order = [event.name for event in events]
    assert answer_line(key) == ", ".join(order)

    first, *steps = sentences(key)
    assert first == f"{order[0]} fell on the bare desk."

    rings = ring_centers(key)
    badges = {int(words(badge)): position(badge) for badge in badges_in(ringed_desk(key))}
    assert len(steps) == len(rings) == len(order) - 1
    assert sorted(badges) == list(range(2, len(order) + 1))

    reader = reader_class(events)
    assert abs(middle(reader.trail[0]) - reader.page.first_print) < 6.2, "the first print has moved"
    for number, sentence in enumerate(steps, 2):
        named = re.findall(rf"\b(?:[A-L]|{CAT})\b", sentence.replace("of a print", CAT))
        assert named == [order[number - 1], order[number - 2]], (sentence, order)
        ring = min(rings, key=lambda ring: abs(ring - badges[number]))
        assert RING < abs(ring - badges[number]) < RING + BADGE, f"{number} is off its ring"
        assert reader.sees(sentence, ring), (number, sentence)
        assert abs(ring - reader.page.first_print) > RING, f"{number} rings the first print"
        for letter in set(named) - {CAT}:
            clean = reader.page.clean_paper(reader.patterns[letter], ring)
            assert clean > 90 - SLACK, f"{letter} shows {clean:.1f} mm² of clean paper at {number}"
        if CAT not in named:
            assert abs(ring - reader.page.spill) > 20 - ROUNDING, f"{number} is by the spill"
        if named[0] == CAT:
            reader.check_best_print(named[1], ring)


if __name__ == "__main__":
    for case in CASES:
        _, key = make(*case)
        check(key)
