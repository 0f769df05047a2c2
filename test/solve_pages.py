#!/usr/bin/env python3
"""Solves the built program's puzzles from their SVG alone, and compares the answers with the keys."""
from support.key_page import answer_line
from support.program import make
from support.puzzle_page import Page
from support.replay import CAT
from support.solver import solutions


def check(seed, sheets):
    _, key = make(seed, sheets)
    answer = answer_line(key).split(", ")
    assert len(answer) == sheets + 1 and CAT in answer[1:-1], (seed, sheets, answer)
    found = solutions(Page("puzzle.svg"))
    assert found == [answer], (seed, sheets, answer, found[:3])


if __name__ == "__main__":
    for sheets in range(3, 13):
        check(0, sheets)
    check(2**64 - 1, 12)
    check(44, 9)  # A probe under label C falls in a crack.
    check(146, 12)  # A's corner touches K's edge, so C beside them could pass for the upper sheet.
