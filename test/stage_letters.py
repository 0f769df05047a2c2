#!/usr/bin/env python3
"""Expects the letters in the key's stages to be readable at every size."""
from checks.stages import check_stages
from support.program import make


if __name__ == "__main__":
    for case in [(3, 12), *((1, sheets) for sheets in range(3, 13))]:
        check_stages(make(*case)[1])
