"""Follows the line of each ring in a key, and expects it to keep off the other rings' clues."""
import cmath
import math

from support.geometry import polar
from support.key_page import BADGE, RING, badges_in, ring_groups, ringed_desk
from support.svg import ROUNDING, numbers, position

CLEAR = 6


def bearings(line):
    """Returns the degrees at which a circle, or a path of clockwise arcs of it, is drawn."""
    if line.get("r") == str(RING):
        return [step / 2 for step in range(720)]
    drawn = []
    for stretch in line.get("d").split("M")[1:]:
        start, *arcs = map(numbers, stretch.split("A"))
        assert all(arc[:5] == [RING, RING, 0, 0, 1] for arc in arcs)
        ends = [complex(*part[-2:]) for part in [start, *arcs]]
        assert all(abs(abs(end) - RING) < ROUNDING for end in ends)
        for a, b in zip(ends, ends[1:]):
            first, sweep = math.degrees(cmath.phase(a)), math.degrees(cmath.phase(b / a))
            assert 0 <= sweep < 120, "rounding would move the middle of a longer arc"
            drawn += [first + sweep * step / 200 for step in range(201)]
    return drawn


def check_line(line, center, others, badge):
    def room(spot):
        return min((abs(spot - other) for other in others), default=math.inf)

    assert line.get("stroke-linecap") is None
    drawn, half = bearings(line), float(line.get("stroke-width")) / 2
    for degrees in drawn:
        nearest = min(room(center + polar(RING + half * side / 2, degrees)) for side in range(-2, 3))
        assert nearest > CLEAR - ROUNDING, f"a line is {nearest:.2f} mm from another ring's middle"

    # A gap is no longer than the white line needs, and a number still touches its ring.
    near_line = {round(degrees) % 360 for degrees in drawn}
    for degrees in set(range(360)) - near_line:
        assert room(center + polar(RING, degrees)) < CLEAR + 1 + ROUNDING, "a gap is needless"
    assert min(abs(center + polar(RING, degrees) - badge) for degrees in drawn) < BADGE


def check_rings(key):
    """Returns whether any two rings are close enough to need a gap."""
    groups = ring_groups(key)
    centers = [position(group) for group in groups]
    badges = [position(badge) for badge in badges_in(ringed_desk(key))]
    for group, center, badge in zip(groups, centers, badges, strict=True):
        assert [line.get("stroke") for line in group] == ["#fff", "#c8102e"]
        others = [other for other in centers if other != center]
        for line in group:
            check_line(line, center, others, badge)
    return any(0 < abs(a - b) < RING + 1 + CLEAR for a in centers for b in centers)
