#!/usr/bin/env python3
"""Runs the built program on degrees with an upper-division requirement, which overlaps the others.

Searches often give up here, and all that's printed still has to be true.
"""
from support.audit import QUICK, audit_all
from support.universities import make_contested, make_overlapping

if __name__ == "__main__":
    # With seed 255, a search once gave up and left a completed course where it was.
    doubts = audit_all(make_overlapping, [*range(56, 76), 255], QUICK)
    # These include moves that can't be made (18), and one whose search gives up (61).
    contested = audit_all(make_contested, [*range(10, 16), 18, 61], QUICK)
    seen = {words for each in [*doubts.values(), *contested.values()] for words in each}
    assert len(seen) == 5, f"only {seen} came up: it takes harder degrees to test each kind of doubt"
