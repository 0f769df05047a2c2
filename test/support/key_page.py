"""Finds the parts of a key."""
from support.svg import position, words

RING, BADGE = 7, 4.2


def answer_line(key):
    return key.find(".//*[@id='answer']")[0].text


def ringed_desk(key):
    """Returns the large picture. It's the only desk directly on the page, and not inside a stage."""
    return key.find("./*/*[@href='#desk']/..")


def badges_in(parent):
    return [group for group in parent if len(group) and group[0].get("r") == str(BADGE)]


def ring_groups(key):
    """A ring is a white line and a red one, whether or not they have gaps."""
    return [group for group in ringed_desk(key) if [line.get("fill") for line in group] == ["none"] * 2]


def ring_centers(key):
    return [position(ring) for ring in ring_groups(key)]


def sentences(key):
    """Returns the list beside the picture, in which each sentence follows its number."""
    rows = [(badge, key[list(key).index(badge) + 1]) for badge in badges_in(key)]
    for number, (badge, sentence) in enumerate(rows, 1):
        assert words(badge) == str(number)
        assert abs(position(badge).imag - float(sentence.get("y"))) < 2
    return [words(sentence) for _, sentence in rows]


def second_lines(key):
    """Returns the words under each step's sentence, or None."""
    below = [key[list(key).index(badge) + 2] for badge in badges_in(key)]
    return [words(line) if line.tag.endswith("text") else None for line in below[1:]]
