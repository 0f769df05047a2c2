#!/usr/bin/env python3
"""Checks that the key never takes the puzzle's place. Only a real run can redirect its output."""
import os
import subprocess

COMMAND = [os.environ["PROGRAM"], "--seed", "1", "--sheets", "3"]

if __name__ == "__main__":
    with open("page.svg", "wb") as page:
        run = subprocess.run([*COMMAND, "--key", "page.svg"], stdout=page)
    with open("page.svg") as page:
        assert "<title>Papers on the Desk</title>" in page.read(), "the puzzle is gone"
    assert run.returncode == 1
