#!/usr/bin/env python3
"""Expects no ring to hide another's clue, in enough keys that at least ten are crowded."""
from checks.rings import check_rings
from support.program import make


if __name__ == "__main__":
    # In these, two rings would cover each other's clues, one ring is two clues, and three crowd.
    cases = [(236, 7), (79, 7), (882, 7)]
    cases += [(seed, 3 + seed % 3, level) for seed in range(60) for level in (None, "medium")]
    crowded = [case for case in cases if check_rings(make(*case)[1])]
    assert len(crowded) >= 10, crowded
