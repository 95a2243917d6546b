#!/usr/bin/env python3
"""Runs the built program on made-up universities of real size, where no search should give up.

To try more universities by hand, pass the first seed and the number of seeds.
"""
import sys

from audit import audit
from made_up import make_university

first, count = map(int, sys.argv[1:]) if sys.argv[1:] else (0, 45)
unsettled = [seed for seed in range(first, first + count) if audit(seed, make_university(seed)).doubts()]
assert not unsettled, f"a search gave up for seeds {unsettled}"
