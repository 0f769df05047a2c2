#!/usr/bin/env python3
"""Rates the pages of each level (rule 7 in NOTES.md), and holds them to all the other rules too."""
import itertools
import random

import clear_rings
import honest_pictures
import stage_letters
import truthful_key
from support.key_page import ring_centers, second_lines
from support.program import check_side_by_side, make
from support.ratings import LevelReader, Rater, level_of
from support.replay import CAT, history
from support.solver import solutions
from support.svg import ROUNDING, words

CASES = [
    *((42, 5, "easy"), (1, 7, "hard")),  # Each has its level's default number of sheets.
    # These are each level's smallest and largest.
    *((2, 3, "easy"), (2, 8, "easy"), (2, 3, "medium"), (3, 12, "medium")),
    *((2, 6, "hard"), (2, 9, "hard")),
    *((3, 7, "hard"), (5, 7, "hard")),  # Two scraps at a ring, with either one first in the alphabet.
]

REALLY_EASY = [(500046, 8, "medium"), (1, 5, "medium")]

WARNING = "A sheet may peep out in more than one place. Match the patterns!"


def check_step(rater, pair, ring, second_line, level):
    if plain := rater.plain_spots(*pair):
        # Of prints on a sheet, truthful_key checks which is the best. Otherwise it's the first.
        allowed = plain if pair[1] == CAT else plain[:1]
        assert any(abs(ring - spot) < ROUNDING for spot in allowed), (pair, ring, plain)

    expected = None
    if level == "hard" and rater.difficulty(*pair) == "tricky":
        first, *other = rater.scraps_at(ring, pair)
        scraps = f"scraps of {first} and {other[0]}" if other else f"a scrap of {first}"
        expected = f"Look for {scraps}."
    assert second_line == expected, (pair, second_line, expected)


def check(seed, sheets, level, rating):
    random.seed(0)
    puzzle, key = make(seed, sheets, level)
    events = history(key)
    rater, order = Rater(events), [event.name for event in events]
    pairs = list(itertools.pairwise(order))
    assert level_of([rater.difficulty(*pair) for pair in pairs]) == rating
    assert solutions(rater.page) == [order]

    assert words(puzzle[-1]) == words(key[-1]) == f"Puzzle {seed}, with {sheets} sheets, {level}"
    assert f"Level: {level}" in map(words, puzzle)
    assert (WARNING in map(words, puzzle)) == (level == "hard")

    rings = ring_centers(key)
    for step in zip(pairs, rings, second_lines(key), strict=True):
        check_step(rater, *step, level)

    clear_rings.check(key)
    honest_pictures.check(puzzle, key)
    stage_letters.check(key)
    truthful_key.check(key, LevelReader)


if __name__ == "__main__":
    rated = [(*case, case[2]) for case in CASES] + [(*case, "easy") for case in REALLY_EASY]
    check_side_by_side(check, rated)
