#!/usr/bin/env python3
"""Runs the built program on degrees with an upper-division requirement, which overlaps the others.

Searches often give up here, and all that's printed still has to be true. To try more universities
by hand, pass the first seed and the number of seeds.
"""
import sys

from audit import audit
from made_up import make_university, with_upper_division

first, count = map(int, sys.argv[1:]) if sys.argv[1:] else (50, 30)
printouts = [audit(seed, with_upper_division(*make_university(seed))) for seed in range(first, first + count)]
for words in ["possible sooner", "may postpone"]:
    assert any(words in printout.doubts() for printout in printouts), f'no run said "{words}": try harder degrees'
