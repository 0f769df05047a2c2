#!/usr/bin/env python3
"""Paints both pages in Chromium, and expects every word to show whole and clear of its neighbors."""
import html
import json
import os
import re
import shutil
import subprocess
import sys
from pathlib import Path

from support.program import check_side_by_side, make

ASKED = "Arial, Helvetica, sans-serif"

# The first has Arial's widths.
FONTS = ["Liberation Sans", "DejaVu Sans"]

# Each is a seed, a number of sheets, a level and a page for the sticker.
CASES = [
    (1, 7, "hard"),  # In a wide font, the title is near the level's badge, and the story near the cat.
    (3, 12),  # The stages are at their smallest.
    *((1, sheets) for sheets in range(3, 13)),
    *((2, 3, "easy"), (2, 8, "easy"), (2, 3, "medium"), (3, 12, "medium")),
    *((2, 6, "hard"), (2, 9, "hard")),
    (2**64 - 1, 4, "medium", 999),  # The longest foot and sticker.
    *((15, 9), (41, 6, "medium")),  # A ring runs over a label.
]


def can_paint():
    if not (shutil.which("chromium") and shutil.which("fc-list")):
        return False
    return all(subprocess.check_output(["fc-list", font]) for font in FONTS)


def faults(pages):
    script = Path(__file__).with_name("measure_words.js").read_text()
    listed = json.dumps(pages).replace("</", "<\\/")
    Path("words.html").write_text(f"<meta charset=utf-8><body><script>{script}report({listed})</script>")
    flags = "--headless --no-sandbox --disable-gpu --user-data-dir=profile --virtual-time-budget=600000"
    command = ["chromium", *flags.split(), "--dump-dom", Path("words.html").resolve().as_uri()]
    shown = subprocess.run(command, capture_output=True, text=True, check=True, timeout=300).stdout
    [found] = re.findall(r"<body><pre>(.*)</pre></body>", shown)
    return json.loads(html.unescape(found))


def check(*case):
    make(*case)
    pages = []
    for file in ["puzzle.svg", "key.svg"]:
        svg = Path(file).read_text()
        assert svg.count("font-family") == svg.count(ASKED) == 1
        pages += [(f"{file} of {case} in {font}", svg.replace(ASKED, font)) for font in FONTS]
    return faults(pages)


if __name__ == "__main__":
    if not can_paint():
        Path(os.environ["SKIP_FILE"]).write_text(f"It needs Chromium, {' and '.join(FONTS)}.")
        sys.exit()
    found = sum(check_side_by_side(check, CASES), [])
    assert not found, "\n".join(found)
