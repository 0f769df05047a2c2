#!/usr/bin/env python3
"""Compares what --rate prints with a rating of the pages that it saves."""
import itertools
from pathlib import Path

from support.program import make, save_pages
from support.ratings import Rater, level_of
from support.replay import history
from support.svg import words

CASES = [
    *((3, sheets) for sheets in range(3, 13)),
    (1004, 5),  # Every step is plain, so it's easy.
    *((1013, 4), (1029, 7)),  # Middling steps make these medium.
    (1025, 4),  # One tricky step is still medium.
    (1035, 7),  # Two make it hard.
    (211, 4),  # A sheet's corner is inside the heel of the print that it hides.
    *((500030, 5), (10, 7)),  # A plain corner is near a print, but not near its ink.
]


def report(seed, sheets):
    printed = save_pages(f"--seed {seed} --sheets {sheets} --rate", "rated.svg", "rated_key.svg")
    assert Path("rated.svg").read_bytes() == Path("puzzle.svg").read_bytes()
    assert Path("rated_key.svg").read_bytes() == Path("key.svg").read_bytes()
    return printed.splitlines()


def check(seed, sheets):
    puzzle, key = make(seed, sheets)
    events = history(key)
    rater, order = Rater(events), [event.name for event in events]
    steps = [rater.difficulty(*pair) for pair in itertools.pairwise(order)]
    expected = [
        words(puzzle[-1]),
        f"Answer: {', '.join(order)}",
        *(f"{number}. {order[number - 1]}: {step}" for number, step in enumerate(steps, 2)),
        f"Rating: {level_of(steps)}",
    ]
    printed = report(seed, sheets)
    assert printed == expected, (printed, expected)


if __name__ == "__main__":
    for case in CASES:
        check(*case)
