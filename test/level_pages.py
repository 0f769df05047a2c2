#!/usr/bin/env python3
"""Rates the pages of each level (rule 7 in NOTES.md), and holds them to all the other rules too."""
import itertools
import random

from checks.level_steps import check_level_steps
from checks.pictures import check_pictures
from checks.rings import check_rings
from checks.sentences import check_sentences
from checks.stages import check_stages
from support.program import check_side_by_side, make
from support.ratings import LevelReader, Rater, level_of
from support.replay import history
from support.solver import solutions
from support.svg import words

CASES = [
    *((42, 5, "easy"), (1, 7, "hard")),  # Each has its level's default number of sheets.
    *((2, 3, "easy"), (2, 3, "medium"), (2, 6, "hard")),  # Each has the fewest,
    *((2, 8, "easy"), (3, 12, "medium"), (2, 9, "hard")),  # or the most.
    *((3, 7, "hard"), (5, 7, "hard")),  # Two scraps at a ring, with either one first in the alphabet.
]

REALLY_EASY = [(500046, 8, "medium"), (1, 5, "medium")]

WARNING = "A sheet may peep out in more than one place. Match the patterns!"


def check(seed, sheets, level, rating):
    random.seed(0)
    puzzle, key = make(seed, sheets, level)
    events = history(key)
    rater, order = Rater(events), [event.name for event in events]
    pairs = list(itertools.pairwise(order))
    assert level_of([rater.difficulty(*pair) for pair in pairs]) == rating
    assert solutions(rater.page) == [order]

    assert words(puzzle[-1]) == words(key[-1]) == f"Puzzle {seed}, with {sheets} sheets, {level}"
    assert f"Level: {level}" in map(words, puzzle)
    assert (WARNING in map(words, puzzle)) == (level == "hard")

    check_level_steps(key, rater, pairs, level)
    check_rings(key)
    check_pictures(puzzle, key)
    check_stages(key)
    check_sentences(key, LevelReader)


if __name__ == "__main__":
    rated = [(*case, case[2]) for case in CASES] + [(*case, "easy") for case in REALLY_EASY]
    check_side_by_side(check, rated)
