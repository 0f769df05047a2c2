#!/usr/bin/env python3
"""Follows the line of each ring in a key, and expects it to keep off the other rings' clues."""
import cmath
import math

from replay import ROUNDING, make, position
from solve_pages import numbers, polar

RING = 7
CLEAR = 6


def ring_groups(key):
    drawing = key.find("./*/*[@href='#desk']/..")
    return [group for group in drawing if [line.get("fill") for line in group] == ["none"] * 2]


def bearings(line):
    """Returns the degrees at which a circle, or a path of clockwise arcs of it, is drawn."""
    if line.get("r") == str(RING):
        return [step / 2 for step in range(720)]
    drawn = []
    for stretch in line.get("d").split("M")[1:]:
        start, *arcs = map(numbers, stretch.split("A"))
        assert all(arc[:5] == [RING, RING, 0, 0, 1] for arc in arcs)
        ends = [complex(*part[-2:]) for part in [start, *arcs]]
        assert all(abs(abs(end) - RING) < ROUNDING for end in ends)
        for a, b in zip(ends, ends[1:]):
            first, sweep = math.degrees(cmath.phase(a)), math.degrees(cmath.phase(b / a))
            assert 0 <= sweep < 120, "rounding would move the middle of a longer arc"
            drawn += [first + sweep * step / 200 for step in range(201)]
    return drawn


def check(key):
    groups = ring_groups(key)
    for group in groups:
        center = position(group)
        others = [position(other) for other in groups if position(other) != center]
        for line in group:
            assert line.get("stroke-linecap") is None
            half = float(line.get("stroke-width")) / 2
            for degrees in bearings(line):
                across = [center + polar(RING + half * side / 2, degrees) for side in range(-2, 3)]
                nearest = min(abs(spot - other) for spot in across for other in others or [1e9])
                assert nearest > CLEAR - ROUNDING, f"a line is {nearest:.2f} mm from another's middle"


if __name__ == "__main__":
    check(make(236, 7)[1])
