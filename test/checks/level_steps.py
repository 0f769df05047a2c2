"""With a level, a plain step rings a plain clue, and a hard key names the scraps at a tricky one."""
from support.key_page import ring_centers, second_lines
from support.replay import CAT
from support.svg import ROUNDING


def check_step(rater, pair, ring, second_line, level):
    if plain := rater.plain_spots(*pair):
        # Of prints on a sheet, check_sentences finds the best. Otherwise it's the first.
        allowed = plain if pair[1] == CAT else plain[:1]
        assert any(abs(ring - spot) < ROUNDING for spot in allowed), (pair, ring, plain)

    expected = None
    if level == "hard" and rater.difficulty(*pair) == "tricky":
        first, *other = rater.scraps_at(ring, pair)
        scraps = f"scraps of {first} and {other[0]}" if other else f"a scrap of {first}"
        expected = f"Look for {scraps}."
    assert second_line == expected, (pair, second_line, expected)


def check_level_steps(key, rater, pairs, level):
    """`pairs` has the earlier and the later event of each step."""
    for step in zip(pairs, ring_centers(key), second_lines(key), strict=True):
        check_step(rater, *step, level)
