#!/usr/bin/env python3
"""Ties seeds to the pages that they have always given (rule 6 in NOTES.md).

A magazine may print a puzzle now and make its key later, from the number at its foot. So a changed
answer or desk isn't mended by pasting in new values: it means that published numbers no longer
work. Only a whole page's digest may be replaced, by a fix that's meant to change how it's drawn.
"""
import hashlib
import os
import re
import subprocess
import xml.etree.ElementTree as xml
from pathlib import Path

# Each row has a seed, a number of sheets, the answer, and digests of the puzzle's desk, the whole
# puzzle and the key.
KNOWN = [
    (1, 3, "C, Smudge, A, B", "9a759563f711", "c18d18b6298c", "97ce6a9ad573"),
    (1, 4, "C, D, Smudge, B, A", "c8e458c40cdd", "f7d05ae29306", "d5fc0b428a05"),
    (1, 5, "D, C, A, E, Smudge, B", "45cb0c87bafe", "9e44614976de", "382d2ab111ac"),
    (1, 6, "E, D, B, A, Smudge, F, C", "ad36c6b38f5d", "58209cb39e9f", "f297007c61ca"),
    (1, 7, "C, G, Smudge, E, F, A, D, B", "e31917112096", "3a0db458e3d5", "1564179ddd6b"),
    (1, 8, "E, F, A, B, Smudge, G, C, D, H", "c5c51d1ad860", "1048560038c5", "62323ea31c0c"),
    (1, 9, "G, I, D, E, H, F, Smudge, C, B, A", "43023d394bfb", "6e82fd49cfb8", "9f84b6c320c6"),
    (1, 10, "F, D, A, Smudge, I, C, E, J, H, G, B", "e1810141a6f4", "d991c3c1b425", "a944dad01a42"),
    (1, 11, "F, H, I, C, G, A, Smudge, B, J, D, K, E", "e64547ab5bd6", "00262bc7b5e2", "3fd602befd29"),
    (1, 12, "B, D, A, H, Smudge, C, J, K, L, I, F, E, G", "23a6ea85cc44", "e23ee1e27dc7", "ada5b82e8acd"),
    (0, 7, "D, B, Smudge, C, A, G, E, F", "3b7af98db5b8", "82a8ca1c62bd", "f757c08073c5"),
    (42, 7, "G, F, E, Smudge, D, A, C, B", "eb65944834f6", "c0b49ab87014", "7fd7252ef901"),
    (18446744073709551615, 7, "F, G, C, D, Smudge, B, E, A", "2f913aea4be4", "83494eaa1052", "4598a18e8cc5"),
]

# The same, with a level after the number of sheets.
KNOWN_AT_LEVELS = [
    (1, 3, "easy", "C, B, Smudge, A", "130edf0d52c6", "8335b375b151", "29d07db7a0bb"),
    (1, 4, "easy", "B, Smudge, C, A, D", "59d2e86be9bb", "6f6a27dd8a62", "b7863986072a"),
    (1, 5, "easy", "D, B, E, C, Smudge, A", "8ac49d9d4db4", "dfefd099280d", "5e688cd3c47d"),
    (1, 6, "easy", "F, B, C, E, Smudge, D, A", "6eb3da68162e", "14375a3de000", "4b475da97e3a"),
    (1, 7, "easy", "G, B, A, D, E, Smudge, C, F", "0a0e20381a03", "7ab1f557e23a", "9e24cb61ac25"),
    (1, 8, "easy", "D, E, C, Smudge, A, G, F, H, B", "b1b793d8752d", "12f3fdf0dfd8", "d76dc2198b1c"),
    (1, 3, "medium", "C, Smudge, A, B", "59e3ff2ab44b", "697bd76df6c9", "de307a7029ee"),
    (1, 4, "medium", "B, D, C, Smudge, A", "174c5f5bd50f", "54c8a3815213", "6ea4c7cb4eae"),
    (1, 5, "medium", "C, A, Smudge, E, D, B", "8882118ecd85", "a04c4bc24f2d", "dd5dcb5defd9"),
    (1, 6, "medium", "B, F, Smudge, C, A, D, E", "3e168548df6e", "c29e53906414", "086082131f1e"),
    (1, 7, "medium", "D, E, G, B, Smudge, C, A, F", "b54b01f905c5", "44b346c3d9ad", "0c92df1eb8c4"),
    (1, 8, "medium", "B, G, E, Smudge, C, F, D, H, A", "75153ecd5b40", "81107c18be98", "47948c08789d"),
    (1, 9, "medium", "C, D, B, Smudge, A, H, F, E, I, G", "0bfa6358ec31", "59d3110ff471", "e0c9cae164bc"),
    (1, 10, "medium", "H, C, D, G, J, I, B, Smudge, F, A, E", "d8c62b5d3e71", "a9d525843cdc", "b044a533a0e9"),
    (1, 11, "medium", "A, K, F, Smudge, D, C, B, J, I, G, H, E", "c1decd066c17", "f335bf1f9f9c", "4883982b5dec"),
    (1, 12, "medium", "J, G, A, D, B, I, H, Smudge, L, C, F, K, E", "04e7495a666f", "7be6b1135b7e", "dc54a7f6015b"),
    (1, 6, "hard", "A, C, Smudge, F, B, E, D", "fcdc32e59b75", "abc3719deee8", "e406f18f9742"),
    (1, 7, "hard", "A, E, Smudge, D, F, C, G, B", "ab3fa347ec98", "9a78e11bc9d2", "92813aac6e1f"),
    (1, 8, "hard", "H, G, E, D, C, B, Smudge, F, A", "d5f761ad3927", "32c5109018ba", "0716d0e83230"),
    (1, 9, "hard", "G, F, B, H, Smudge, D, A, E, C, I", "01cc3b89262c", "15757c3ccc6a", "98af856be5d2"),
    (42, 5, "easy", "D, Smudge, E, C, B, A", "9c1bb3199f56", "450852d05600", "6d09634e2d10"),
    (18446744073709551615, 7, "hard", "F, A, C, B, D, Smudge, E, G", "2aa5dc968873", "c12a16a92b00", "31c75b3e6726"),
]


def digest(drawing):
    return hashlib.sha256(drawing).hexdigest()[:12]


def made(options):
    command = [os.environ["PROGRAM"], *options.split(), "--out", "puzzle.svg", "--key", "key.svg"]
    subprocess.run(command, check=True)
    answer = xml.parse("key.svg").find(".//*[@id='answer']")[0].text
    puzzle, key = Path("puzzle.svg").read_bytes(), Path("key.svg").read_bytes()
    [desk] = re.findall(b'(?s)<g id="pile">.*?</g>\n</g>\n', puzzle)
    return [answer, digest(desk), digest(puzzle), digest(key)]


if __name__ == "__main__":
    for seed, sheets, *known in KNOWN:
        found = made(f"--seed {seed} --sheets {sheets}")
        assert found == known, (seed, sheets, found, known)
    for seed, sheets, level, *known in KNOWN_AT_LEVELS:
        found = made(f"--seed {seed} --sheets {sheets} --level {level}")
        assert found == known, (seed, sheets, level, found, known)
    assert made("--seed 42") == made("--seed 42 --sheets 7")
