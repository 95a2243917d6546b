#!/usr/bin/env python3
"""Gives each of many half-time students a minute, where requirements overlap. It takes several minutes.

    stet build && PROGRAM=tmp/main slow/time_half_time.py [FIRST_SEED SEED_COUNT]
"""
import pathlib
import sys
import time

sys.path.insert(0, str(pathlib.Path(__file__).parent.parent / "test"))
from support.seeds import seeds_to_try
from support.timing import HALF_TIME, WITH_SUMMERS, plan_within_a_minute

if __name__ == "__main__":
    seeds = seeds_to_try(range(50))
    times = []
    for seed in seeds:
        for max_credits in [HALF_TIME, WITH_SUMMERS]:
            start = time.monotonic()
            plan_within_a_minute(seed, max_credits)
            times.append(time.monotonic() - start)
    print(f"half of the runs took under {sorted(times)[len(seeds)]:.1f} s, and the longest {max(times):.1f} s")
