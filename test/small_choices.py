#!/usr/bin/env python3
"""Does as small_colleges.py does, for students with choices and dated limits.

To try more colleges by hand, pass the first seed and the number of seeds.
"""
from support.compare import compare_all
from support.seeds import seeds_to_try
from support.small_inputs import make_college_with_choices

if __name__ == "__main__":
    seeds = seeds_to_try(range(800))
    seen = compare_all(make_college_with_choices, seeds)
    kinds = ["taking", "pinning", "avoiding", "being", "any", "blamed", "fatal", "flagged", "safe"]
    assert all(seen[kind] >= len(seeds) / 200 for kind in kinds), seen
    assert seen["needed more effort"] <= len(seeds) / 1000, seen
    assert seen["unsure of credits only"] <= len(seeds) / 100, seen
