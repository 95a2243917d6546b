#!/usr/bin/env python3
"""Audits many made-up universities, failing every planned course in turn. It takes several minutes.

    stet build && PROGRAM=tmp/main slow/audit_deeply.py [FIRST_SEED SEED_COUNT]
"""
import pathlib
import sys

sys.path.insert(0, str(pathlib.Path(__file__).parent.parent / "test"))
from support import universities
from support.audit import DEEP, audit_all
from support.seeds import seeds_to_try

MAKERS = [
    universities.make_university,
    universities.make_overlapping,
    universities.make_contested,
    universities.make_switcher,
    universities.make_university_with_choices,
    universities.make_university_with_substitutes,
]

if __name__ == "__main__":
    seeds = seeds_to_try(range(50, 80))
    for make in MAKERS:
        doubts = audit_all(make, seeds, DEEP)
        print(f"{make.__name__}: {len(doubts)} of {len(seeds)} runs had a doubt")
