#!/usr/bin/env python3
"""Ties seeds to the pages that they have always given (rule 6 in NOTES.md).

A magazine may print a puzzle now and make its key later, from the number at its foot. So a changed
answer or desk isn't mended by pasting in new values: it means that published numbers no longer
work. Only a whole page's digest may be replaced, by a fix that's meant to change how it's drawn.
"""
import hashlib
import re
from pathlib import Path

from support.key_page import answer_line
from support.program import make

# Each row has a seed, a number of sheets, a level, the answer, and digests of the puzzle's desk, the
# whole puzzle and the key.
KNOWN = [
    (1, 3, None, "C, Smudge, A, B", "9a759563f711", "b8633ea2f365", "3f0fb1495d2b"),
    (1, 4, None, "C, D, Smudge, B, A", "c8e458c40cdd", "31b130ac4b19", "38fd0cec26e3"),
    (1, 5, None, "D, C, A, E, Smudge, B", "45cb0c87bafe", "a471a9184100", "d1d51790263d"),
    (1, 6, None, "E, D, B, A, Smudge, F, C", "ad36c6b38f5d", "37b24812f4ae", "4a7f7252cdb3"),
    (1, 7, None, "C, G, Smudge, E, F, A, D, B", "e31917112096", "993ba665cb51", "c57c9dae978b"),
    (1, 8, None, "E, F, A, B, Smudge, G, C, D, H", "c5c51d1ad860", "7771caa94ab3", "f4ca0824103f"),
    (1, 9, None, "G, I, D, E, H, F, Smudge, C, B, A", "43023d394bfb", "98944c244599", "174e108d8ab0"),
    (1, 10, None, "F, D, A, Smudge, I, C, E, J, H, G, B", "e1810141a6f4", "2455329a3549", "495faa06b89e"),
    (1, 11, None, "F, H, I, C, G, A, Smudge, B, J, D, K, E", "e64547ab5bd6", "e97a62a734ac", "3d350bff960a"),
    (1, 12, None, "B, D, A, H, Smudge, C, J, K, L, I, F, E, G", "23a6ea85cc44", "a969a53b00ba", "6fa271aca7f3"),
    (0, 7, None, "D, B, Smudge, C, A, G, E, F", "3b7af98db5b8", "b3efc8b92491", "a063b7542dce"),
    (42, 7, None, "G, F, E, Smudge, D, A, C, B", "eb65944834f6", "c62fced4e5d6", "24564f72b149"),
    (18446744073709551615, 7, None, "F, G, C, D, Smudge, B, E, A", "2f913aea4be4", "316e489193a3", "d74f588bb612"),
    (1, 3, "easy", "C, B, Smudge, A", "130edf0d52c6", "3b64f31e81ab", "f47caf69c3c3"),
    (1, 4, "easy", "B, Smudge, C, A, D", "59d2e86be9bb", "f494e0cacf45", "0a872cc94617"),
    (1, 5, "easy", "D, B, E, C, Smudge, A", "8ac49d9d4db4", "a975d51a5cd1", "6d69fe62ea7e"),
    (1, 6, "easy", "F, B, C, E, Smudge, D, A", "6eb3da68162e", "3018f2bd2e08", "84058a816d8c"),
    (1, 7, "easy", "G, B, A, D, E, Smudge, C, F", "0a0e20381a03", "2021b2f583ca", "fa8bfdcd02ca"),
    (1, 8, "easy", "D, E, C, Smudge, A, G, F, H, B", "b1b793d8752d", "3c5469d4f780", "f6934a721f34"),
    (1, 3, "medium", "C, Smudge, A, B", "59e3ff2ab44b", "4c7ea0299ad3", "365c0b7c7562"),
    (1, 4, "medium", "B, D, C, Smudge, A", "174c5f5bd50f", "8c36ed5e4e92", "e6e750f649da"),
    (1, 5, "medium", "C, A, Smudge, E, D, B", "8882118ecd85", "8cd435c4e053", "4535e022d923"),
    (1, 6, "medium", "B, F, Smudge, C, A, D, E", "3e168548df6e", "312d4173d5cc", "42f13a8c5518"),
    (1, 7, "medium", "D, E, G, B, Smudge, C, A, F", "b54b01f905c5", "4d9993d1590b", "eaad957f3bc7"),
    (1, 8, "medium", "B, G, E, Smudge, C, F, D, H, A", "75153ecd5b40", "85d9ad24a55f", "8730278bcd26"),
    (1, 9, "medium", "C, D, B, Smudge, A, H, F, E, I, G", "0bfa6358ec31", "abe42a32baab", "3b7d019197e8"),
    (1, 10, "medium", "H, C, D, G, J, I, B, Smudge, F, A, E", "d8c62b5d3e71", "655ee71ce04e", "76b8192d96fc"),
    (1, 11, "medium", "A, K, F, Smudge, D, C, B, J, I, G, H, E", "c1decd066c17", "77e813471a44", "d3b57fa7f3e3"),
    (1, 12, "medium", "J, G, A, D, B, I, H, Smudge, L, C, F, K, E", "04e7495a666f", "87bc29297a59", "65cbf0c5a5d3"),
    (1, 6, "hard", "A, C, Smudge, F, B, E, D", "fcdc32e59b75", "3c23b98bac1b", "7becf31102ce"),
    (1, 7, "hard", "A, E, Smudge, D, F, C, G, B", "ab3fa347ec98", "54e7028c4eaa", "26137cf2172c"),
    (1, 8, "hard", "H, G, E, D, C, B, Smudge, F, A", "d5f761ad3927", "7dfe4d7c7979", "0b9a0c19a60f"),
    (1, 9, "hard", "G, F, B, H, Smudge, D, A, E, C, I", "01cc3b89262c", "52911d9b292b", "59b0e43678e6"),
    (42, 5, "easy", "D, Smudge, E, C, B, A", "9c1bb3199f56", "d7b69b8a4b20", "a34535b14aeb"),
    (18446744073709551615, 7, "hard", "F, A, C, B, D, Smudge, E, G", "2aa5dc968873", "dc9adf1589dc", "15d5bdd299ce"),
]


def digest(drawing):
    return hashlib.sha256(drawing).hexdigest()[:12]


def made(*case):
    answer = answer_line(make(*case)[1])
    puzzle, key = Path("puzzle.svg").read_bytes(), Path("key.svg").read_bytes()
    [desk] = re.findall(b'(?s)<g id="pile">.*?</g>\n</g>\n', puzzle)
    return [answer, digest(desk), digest(puzzle), digest(key)]


if __name__ == "__main__":
    for seed, sheets, level, *known in KNOWN:
        found = made(seed, sheets, level)
        assert found == known, (seed, sheets, level, found, known)
    assert made(42) == made(42, 7)
