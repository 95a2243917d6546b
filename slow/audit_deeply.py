#!/usr/bin/env python3
"""Audits many made-up universities, failing every planned course in turn. It takes several minutes.

    stet build && PROGRAM=tmp/main slow/audit_deeply.py [FIRST_SEED SEED_COUNT]
"""
import pathlib
import sys

sys.path.insert(0, str(pathlib.Path(__file__).parent.parent / "test"))
from support.audit import DEEP, audit_all
from support.universities import make_contested, make_overlapping, make_steered, make_substituting, make_switcher, make_university

if __name__ == "__main__":
    first, count = map(int, sys.argv[1:]) if sys.argv[1:] else (50, 30)
    for make in [make_university, make_overlapping, make_contested, make_switcher, make_steered, make_substituting]:
        doubts = audit_all(make, range(first, first + count), DEEP)
        print(f"{make.__name__}: {len(doubts)} of {count} runs had a doubt")
