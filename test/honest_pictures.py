#!/usr/bin/env python3
"""Expects honest pictures at every size, and for the awkward seeds (rule 4 in NOTES.md)."""
import random

from checks.pictures import check_pictures
from support.cases import CASES
from support.program import make


if __name__ == "__main__":
    random.seed(0)
    for case in CASES:
        check_pictures(*make(*case))
