#!/usr/bin/env python3
"""Ties seeds to the pages that they have always given (rule 6 in NOTES.md).

A magazine may print a puzzle now and make its key later, from the number at its foot. So a changed
answer or desk isn't mended by pasting in new values: it means that published numbers no longer
work. Only a whole page's digest may be replaced, by a fix that's meant to change how it's drawn.
"""
import hashlib
import os
import re
import subprocess
import xml.etree.ElementTree as xml
from pathlib import Path

# Each row has a seed, a number of sheets, the answer, and digests of the puzzle's desk, the whole
# puzzle and the key.
KNOWN = [
    (1, 3, "C, Smudge, A, B", "9a759563f711", "b8633ea2f365", "f87f9c48c263"),
    (1, 4, "C, D, Smudge, B, A", "c8e458c40cdd", "31b130ac4b19", "a28c9096051c"),
    (1, 5, "D, C, A, E, Smudge, B", "45cb0c87bafe", "a471a9184100", "96bf5172792f"),
    (1, 6, "E, D, B, A, Smudge, F, C", "ad36c6b38f5d", "37b24812f4ae", "3a54bd53365b"),
    (1, 7, "C, G, Smudge, E, F, A, D, B", "e31917112096", "993ba665cb51", "3d395f84f6ff"),
    (1, 8, "E, F, A, B, Smudge, G, C, D, H", "c5c51d1ad860", "7771caa94ab3", "6d2b89373562"),
    (1, 9, "G, I, D, E, H, F, Smudge, C, B, A", "43023d394bfb", "98944c244599", "c0e84cc3fc74"),
    (1, 10, "F, D, A, Smudge, I, C, E, J, H, G, B", "e1810141a6f4", "2455329a3549", "7b0de7a9ee58"),
    (1, 11, "F, H, I, C, G, A, Smudge, B, J, D, K, E", "e64547ab5bd6", "e97a62a734ac", "442b948de18f"),
    (1, 12, "B, D, A, H, Smudge, C, J, K, L, I, F, E, G", "23a6ea85cc44", "a969a53b00ba", "ca2001499dc7"),
    (0, 7, "D, B, Smudge, C, A, G, E, F", "3b7af98db5b8", "b3efc8b92491", "3b4d038d865e"),
    (42, 7, "G, F, E, Smudge, D, A, C, B", "eb65944834f6", "c62fced4e5d6", "2b5a77d44594"),
    (18446744073709551615, 7, "F, G, C, D, Smudge, B, E, A", "2f913aea4be4", "316e489193a3", "005300e91c63"),
]

# The same, with a level after the number of sheets.
KNOWN_AT_LEVELS = [
    (1, 3, "easy", "C, B, Smudge, A", "130edf0d52c6", "3b64f31e81ab", "3510d0602a15"),
    (1, 4, "easy", "B, Smudge, C, A, D", "59d2e86be9bb", "f494e0cacf45", "cdf84c2c4562"),
    (1, 5, "easy", "D, B, E, C, Smudge, A", "8ac49d9d4db4", "a975d51a5cd1", "b8755fef052b"),
    (1, 6, "easy", "F, B, C, E, Smudge, D, A", "6eb3da68162e", "3018f2bd2e08", "14996222c7ce"),
    (1, 7, "easy", "G, B, A, D, E, Smudge, C, F", "0a0e20381a03", "2021b2f583ca", "3e76a5524322"),
    (1, 8, "easy", "D, E, C, Smudge, A, G, F, H, B", "b1b793d8752d", "3c5469d4f780", "5387643f5952"),
    (1, 3, "medium", "C, Smudge, A, B", "59e3ff2ab44b", "4c7ea0299ad3", "063dc3ceed13"),
    (1, 4, "medium", "B, D, C, Smudge, A", "174c5f5bd50f", "8c36ed5e4e92", "cecd51c12260"),
    (1, 5, "medium", "C, A, Smudge, E, D, B", "8882118ecd85", "8cd435c4e053", "ea12efda85a9"),
    (1, 6, "medium", "B, F, Smudge, C, A, D, E", "3e168548df6e", "312d4173d5cc", "6e96bfa63970"),
    (1, 7, "medium", "D, E, G, B, Smudge, C, A, F", "b54b01f905c5", "4d9993d1590b", "678da8a074c3"),
    (1, 8, "medium", "B, G, E, Smudge, C, F, D, H, A", "75153ecd5b40", "85d9ad24a55f", "72077a060b44"),
    (1, 9, "medium", "C, D, B, Smudge, A, H, F, E, I, G", "0bfa6358ec31", "abe42a32baab", "d5cb0e9e2451"),
    (1, 10, "medium", "H, C, D, G, J, I, B, Smudge, F, A, E", "d8c62b5d3e71", "655ee71ce04e", "d9bc48a993c0"),
    (1, 11, "medium", "A, K, F, Smudge, D, C, B, J, I, G, H, E", "c1decd066c17", "77e813471a44", "2a4ecac0959a"),
    (1, 12, "medium", "J, G, A, D, B, I, H, Smudge, L, C, F, K, E", "04e7495a666f", "87bc29297a59", "203bf158a362"),
    (1, 6, "hard", "A, C, Smudge, F, B, E, D", "fcdc32e59b75", "3c23b98bac1b", "323ae28203ee"),
    (1, 7, "hard", "A, E, Smudge, D, F, C, G, B", "ab3fa347ec98", "54e7028c4eaa", "5b60016893ab"),
    (1, 8, "hard", "H, G, E, D, C, B, Smudge, F, A", "d5f761ad3927", "7dfe4d7c7979", "862f0ee0f49c"),
    (1, 9, "hard", "G, F, B, H, Smudge, D, A, E, C, I", "01cc3b89262c", "52911d9b292b", "2848afa9ff77"),
    (42, 5, "easy", "D, Smudge, E, C, B, A", "9c1bb3199f56", "d7b69b8a4b20", "d2393d1bcd60"),
    (18446744073709551615, 7, "hard", "F, A, C, B, D, Smudge, E, G", "2aa5dc968873", "dc9adf1589dc", "e1671e221cda"),
]


def digest(drawing):
    return hashlib.sha256(drawing).hexdigest()[:12]


def made(options):
    command = [os.environ["PROGRAM"], *options.split(), "--out", "puzzle.svg", "--key", "key.svg"]
    subprocess.run(command, check=True)
    answer = xml.parse("key.svg").find(".//*[@id='answer']")[0].text
    puzzle, key = Path("puzzle.svg").read_bytes(), Path("key.svg").read_bytes()
    [desk] = re.findall(b'(?s)<g id="pile">.*?</g>\n</g>\n', puzzle)
    return [answer, digest(desk), digest(puzzle), digest(key)]


if __name__ == "__main__":
    for seed, sheets, *known in KNOWN:
        found = made(f"--seed {seed} --sheets {sheets}")
        assert found == known, (seed, sheets, found, known)
    for seed, sheets, level, *known in KNOWN_AT_LEVELS:
        found = made(f"--seed {seed} --sheets {sheets} --level {level}")
        assert found == known, (seed, sheets, level, found, known)
    assert made("--seed 42") == made("--seed 42 --sheets 7")
