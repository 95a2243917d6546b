#!/usr/bin/env python3
"""Runs the built program on degrees with an upper-division requirement, which overlaps the others.

Searches often give up here, and all that's printed still has to be true.
"""
from audit import QUICK, audit_all
from made_up import make_overlapping

if __name__ == "__main__":
    # With seed 255, a search once gave up and left a completed course where it was.
    doubts = audit_all(make_overlapping, [*range(56, 76), 255], QUICK)
    for words in ["possible sooner", "may postpone"]:
        assert any(words in each for each in doubts.values()), f'no run said "{words}": try harder degrees'
