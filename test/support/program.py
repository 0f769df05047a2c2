"""Runs the built program."""
import multiprocessing
import os
import subprocess
import tempfile
import xml.etree.ElementTree as xml

PROGRAM = os.environ["PROGRAM"]


def save_pages(options, puzzle="puzzle.svg", key="key.svg"):
    """Saves both pages in the current folder, and returns what was printed."""
    print(options, flush=True)
    return subprocess.check_output([PROGRAM, *options.split(), "--out", puzzle, "--key", key], text=True)


def make(seed, sheets=None, level=None, answer_page=None):
    """Saves puzzle.svg and key.svg, and returns their roots."""
    given = {"--seed": seed, "--sheets": sheets, "--level": level, "--answer-page": answer_page}
    options = " ".join(f"{name} {value}" for name, value in given.items() if value is not None)
    assert save_pages(options) == ""
    return xml.parse("puzzle.svg").getroot(), xml.parse("key.svg").getroot()


def check_in_own_folder(check, case):
    with tempfile.TemporaryDirectory(ignore_cleanup_errors=True) as folder:
        os.chdir(folder)
        return check(*case)


def check_side_by_side(check, cases):
    """Returns what `check` gives for each tuple of arguments. It runs four at a time."""
    with multiprocessing.Pool(4) as pool:
        return pool.starmap(check_in_own_folder, [(check, case) for case in cases], 1)
