#!/usr/bin/env python3
"""Ties seeds to the pages that they have always given (rule 6 in NOTES.md).

A magazine may print a puzzle now and make its key later, from the number at its foot. So a changed
answer or puzzle isn't mended by pasting in new values: it means that published numbers no longer
work. Only a key's digest may be replaced, by a fix that's meant to change how the key is drawn.
"""
import hashlib
import os
import subprocess
import xml.etree.ElementTree as xml

# Each row has a seed, a number of sheets, the answer, and digests of the puzzle and the key.
KNOWN = [
    (1, 3, "C, Smudge, A, B", "c18d18b6298c", "97ce6a9ad573"),
    (1, 4, "C, D, Smudge, B, A", "f7d05ae29306", "d5fc0b428a05"),
    (1, 5, "D, C, A, E, Smudge, B", "9e44614976de", "382d2ab111ac"),
    (1, 6, "E, D, B, A, Smudge, F, C", "58209cb39e9f", "f297007c61ca"),
    (1, 7, "C, G, Smudge, E, F, A, D, B", "3a0db458e3d5", "1564179ddd6b"),
    (1, 8, "E, F, A, B, Smudge, G, C, D, H", "1048560038c5", "62323ea31c0c"),
    (1, 9, "G, I, D, E, H, F, Smudge, C, B, A", "6e82fd49cfb8", "331d60d2d1d8"),
    (1, 10, "F, D, A, Smudge, I, C, E, J, H, G, B", "d991c3c1b425", "a944dad01a42"),
    (1, 11, "F, H, I, C, G, A, Smudge, B, J, D, K, E", "00262bc7b5e2", "3fd602befd29"),
    (1, 12, "B, D, A, H, Smudge, C, J, K, L, I, F, E, G", "e23ee1e27dc7", "ada5b82e8acd"),
    (0, 7, "D, B, Smudge, C, A, G, E, F", "82a8ca1c62bd", "f757c08073c5"),
    (42, 7, "G, F, E, Smudge, D, A, C, B", "c0b49ab87014", "ebc40727e97e"),
    (18446744073709551615, 7, "F, G, C, D, Smudge, B, E, A", "83494eaa1052", "b94a40799643"),
]


def digest(file):
    with open(file, "rb") as page:
        return hashlib.sha256(page.read()).hexdigest()[:12]


def made(options):
    command = [os.environ["PROGRAM"], *options.split(), "--out", "puzzle.svg", "--key", "key.svg"]
    subprocess.run(command, check=True)
    answer = xml.parse("key.svg").find(".//*[@id='answer']")[0].text
    return [answer, digest("puzzle.svg"), digest("key.svg")]


if __name__ == "__main__":
    for seed, sheets, *known in KNOWN:
        found = made(f"--seed {seed} --sheets {sheets}")
        assert found == known, (seed, sheets, found, known)
    assert made("--seed 42") == made("--seed 42 --sheets 7")
