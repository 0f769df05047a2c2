#!/usr/bin/env python3
"""Expects the key to tell the truth at every size, and for the awkward seeds."""
from checks.sentences import check_sentences
from support.cases import CASES
from support.program import make


if __name__ == "__main__":
    for case in CASES:
        _, key = make(*case)
        check_sentences(key)
