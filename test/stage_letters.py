#!/usr/bin/env python3
"""Measures the sheets' letters in the stages of a key."""
from replay import make, of_class
from solve_pages import numbers

POINT = 25.4 / 72


def scale(group):
    return numbers(group.get("transform"))[2]


def check(key):
    for drawing, _ in of_class(key, "stage"):
        for _, letter in drawing.findall("./*[@class='label']"):
            size = float(letter.get("font-size")) * scale(drawing) / POINT
            assert size >= 6, f"{letter.text} is {size:.1f} pt"


if __name__ == "__main__":
    check(make(3, 12)[1])
