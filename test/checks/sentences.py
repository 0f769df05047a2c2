"""Follows each sentence of the key to the ring nearest its number, and looks there in the puzzle."""
import re

from support.geometry import SLACK, middle
from support.key_page import BADGE, RING, answer_line, badges_in, ring_centers, ringed_desk, sentences
from support.reader import Reader
from support.replay import CAT, history
from support.svg import ROUNDING, position, words


def check_sentences(key, reader_class=Reader):
    events = history(key)
    order = [event.name for event in events]
    assert answer_line(key) == ", ".join(order)

    first, *steps = sentences(key)
    assert first == f"{order[0]} fell on the bare desk."

    rings = ring_centers(key)
    badges = {int(words(badge)): position(badge) for badge in badges_in(ringed_desk(key))}
    assert len(steps) == len(rings) == len(order) - 1
    assert sorted(badges) == list(range(2, len(order) + 1))

    reader = reader_class(events)
    assert abs(middle(reader.trail[0]) - reader.page.first_print) < 6.2, "the first print has moved"
    for number, sentence in enumerate(steps, 2):
        named = re.findall(rf"\b(?:[A-L]|{CAT})\b", sentence.replace("of a print", CAT))
        assert named == [order[number - 1], order[number - 2]], (sentence, order)
        ring = min(rings, key=lambda ring: abs(ring - badges[number]))
        assert RING < abs(ring - badges[number]) < RING + BADGE, f"{number} is off its ring"
        assert reader.sees(sentence, ring), (number, sentence)
        assert abs(ring - reader.page.first_print) > RING, f"{number} rings the first print"
        for letter in set(named) - {CAT}:
            clean = reader.page.clean_paper(reader.patterns[letter], ring)
            assert clean > 90 - SLACK, f"{letter} shows {clean:.1f} mm² of clean paper at {number}"
        if CAT not in named:
            assert abs(ring - reader.page.spill) > 20 - ROUNDING, f"{number} is by the spill"
        if named[0] == CAT:
            reader.check_best_print(named[1], ring)
