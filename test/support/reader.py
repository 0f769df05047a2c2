"""Looks in puzzle.svg for what a key says is there."""
import re

from support.geometry import SLACK, contains, middle, shared_area
from support.key_page import RING
from support.puzzle_page import Page, read_labels, wedges
from support.replay import CAT
from support.svg import ROUNDING

# A third of a print, less what counting spots may miss.
NOTICEABLE = 0.31

# A whole print's ink in square millimeters, and how far the file's rounding may move such an area.
WHOLE_PRINT, INK_SLACK = 49.43, 0.04


class Reader:
    def __init__(self, events):
        self.page = Page("puzzle.svg")
        self.letters = read_labels(self.page)
        self.patterns = {letter: pattern for pattern, letter in self.letters.items()}
        [self.trail] = [event.shapes for event in events if event.name == CAT]

    def fan(self, center):
        return {self.letters[fill]: angle for fill, angle in wedges(self.page, center).items()}

    def print_at(self, center):
        """Returns the letter and the ink that show at spots all over the print inside a ring."""
        pads = [pad for pad in self.trail if all(abs(spot - center) < RING for spot in pad)]
        if len(pads) != 5:
            return []
        grid = [center + complex(x, y) / 5 for x in range(-35, 35) for y in range(-35, 35)]
        spots = [spot for spot in grid if any(contains(pad, spot) for pad in pads)]
        return [(self.letters.get(self.page.pattern_at(s)), self.page.is_inky(s)) for s in spots]

    def walk(self):
        """Returns the middle of each print whose heel is on the desk, in order."""
        heels = [pad for pad in self.trail if len(pad) == 20 and shared_area(pad, pad) > 24.7]
        return [middle(heel) + 2.1 * (heel[0] - heel[10]) / 5 for heel in heels]

    def ink_on(self, letter, center):
        pads = [pad for pad in self.trail if abs(middle(pad) - center) < 6.2]
        pieces = self.page.papers[self.patterns[letter]]
        return sum(shared_area(piece, pad) for piece in pieces for pad in pads)

    def prints_on(self, letter, doubt):
        """Returns each print that counts, and its ink. `doubt` is 1 to let in close calls, or -1."""
        return {
            at: ink
            for at in self.walk()
            if abs(at - self.page.first_print) > RING
            and min(at.real, at.imag, 186 - at.real, 170 - at.imag) + doubt * ROUNDING > 6.2
            and (ink := self.ink_on(letter, at)) + doubt * INK_SLACK > WHOLE_PRINT / 3
            and self.page.clean_paper(self.patterns[letter], at) + doubt * SLACK > 90
        }

    def check_best_print(self, letter, ring):
        possible, certain = self.prints_on(letter, 1), self.prints_on(letter, -1)
        walk = list(possible)
        [step] = [step for step, at in enumerate(walk) if abs(at - ring) < ROUNDING]
        ringed, most = possible[walk[step]], max(possible.values())
        for at, ink in certain.items():
            assert ink - ringed < 0.1 + INK_SLACK, f"{ringed:.2f} mm² is ringed, and not {ink:.2f}"
            if at in walk[:step]:
                assert most - ink > 0.1 - INK_SLACK, f"an earlier print on {letter} is as good"

    def sees(self, sentence, center):
        """Whether the sentence is true of what shows inside a ring."""
        if said := re.fullmatch(r"(.) has a corner on top of (.)\.", sentence):
            top, bottom = (self.fan(center).get(letter, 0) for letter in said.groups())
            return abs(top - 90) <= 3 and abs(bottom - 270) <= 3
        if said := re.fullmatch(r"(.) lies across the edge of (.)\.", sentence):
            top, bottom = (self.fan(center).get(letter, 0) for letter in said.groups())
            return abs(top - 180) <= 3 and 6 <= abs(bottom - 90) <= 63

        found = self.print_at(center)
        enough = NOTICEABLE * len(found)
        if said := re.fullmatch(CAT + r" left a print on (.)\.", sentence):
            return found.count((said[1], True)) > enough
        [letter] = re.fullmatch(r"(.) hides part of a print\.", sentence).groups()
        return found.count((letter, False)) > enough and sum(ink for _, ink in found) > enough
