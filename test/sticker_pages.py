#!/usr/bin/env python3
"""Solves and rates puzzles from what their sticker leaves showing (rules 8 and 9 in NOTES.md)."""
import itertools
import re
from pathlib import Path

from checks.level_steps import check_level_steps
from checks.sentences import check_sentences
from support.geometry import shared_area
from support.key_page import ring_centers
from support.program import check_side_by_side, make
from support.puzzle_page import STICKER
from support.ratings import LevelReader, Rater
from support.reader import WHOLE_PRINT, Reader
from support.replay import history
from support.solver import solutions
from support.svg import ROUNDING, words

# Each is a seed, a number of sheets and a level.
USUAL = [
    *((4, 7, None), (10, 7, None), (7, 7, None)),  # Seed 10's bottle sends it to the bottom left.
    *((3, 5, "easy"), (2, 7, "hard")),  # With a level, it's at the left and then at the right.
    (3, 12, None),
    (57, 5, "easy"),  # It hides a plain corner, and the step has another beside a print.
]
MOVED = [
    *((1, 7, None), (4, 7, "hard")),  # In its usual place, it would crowd a label,
    *((23, 7, None), (19, 7, "hard")),  # leave the order in doubt,
    *((486, 3, None), (162, 5, "easy"), (60, 7, "hard")),  # make a step harder,
    *((321, 4, None), (87, 5, "easy")),  # hide a clue that the key rings,
    (6, 7, None),  # or leave too few whole prints.
    *((62, 12, None), (14, 8, "easy")),  # No corner is fair.
]


def check_face(puzzle, number):
    [sticker] = puzzle.findall(".//*[@id='sticker']")
    [[circle, lines]] = sticker
    assert sticker[0].get("transform").endswith("scale(1)")
    assert circle.attrib == {"r": "18", "fill": "#a3123a"}
    assert lines.attrib == {"fill": "#fff", "font-weight": "bold"}
    assert [words(line) for line in lines] == ["Answer on", f"page {number}"]

    # It's drawn after the desk and the cat's paws. All that follows is below the desk.
    assert puzzle[list(puzzle).index(sticker) - 2].get("id") == "pile"


def whole_prints(rater):
    return sum(
        sum(shared_area(piece, piece) for piece in rater.ink(at)) > WHOLE_PRINT - 0.04
        and not any(rater.page.is_covered(spot) for pad in rater.pads(at) for spot in pad)
        for at in rater.walk()
    )


def check(seed, sheets, level, number):
    """Returns whether the sticker is in its usual place."""
    _, key = make(seed, sheets, level)
    bare_page, bare_key = Path("puzzle.svg").read_text(), Path("key.svg").read_text()
    events = history(key)
    order = [event.name for event in events]
    pairs = list(itertools.pairwise(order))
    bare = Rater(events)

    puzzle, _ = make(seed, sheets, level, number)
    check_face(puzzle, number)
    peeled = re.sub('(?s)<g id="sticker">.*?</g>\n</g>\n', "", Path("puzzle.svg").read_text())
    assert peeled == bare_page and Path("key.svg").read_text() == bare_key

    rater = Rater(events)
    page, [at] = rater.page, rater.page.stickers
    assert min(at.real, at.imag, 186 - at.real, 170 - at.imag) >= STICKER + 2
    assert not any(page.is_covered(label, 7 - ROUNDING) for label in page.labels.values())
    assert not page.is_covered(page.spill, 14) and whole_prints(rater) >= 5
    assert solutions(page) == [order]
    assert [rater.difficulty(*pair) for pair in pairs] == [bare.difficulty(*pair) for pair in pairs]

    check_sentences(key, LevelReader if level else Reader)
    assert not any(page.is_covered(ring, 6.2 - ROUNDING) for ring in ring_centers(key))
    if level:
        check_level_steps(key, rater, pairs, level)

    return at == (22 + 148j if page.spill == 170 + 154j else 164 + 148j)


if __name__ == "__main__":
    cases = USUAL + MOVED
    numbered = [(*case, number) for case, number in zip(cases, itertools.cycle([34, 1, 999]))]
    for case, is_usual in zip(cases, check_side_by_side(check, numbered), strict=True):
        assert is_usual == (case in USUAL), case
