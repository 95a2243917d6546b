#!/usr/bin/env python3
"""Compares all that the built program prints with exact answers, for colleges of 8 to 13 courses.

It goes from the JSON files to the printed text, and uses every field that the README lists. To try
more colleges by hand, pass the first seed and the number of seeds.
"""
from support.compare import compare_all
from support.seeds import seeds_to_try
from support.small_inputs import make_college

USUAL_SEEDS = range(1200)

# A search gives up on these, small as they are, unless it's given more effort.
HARD_SEEDS = [101927, 200595, 402549]

if __name__ == "__main__":
    seeds = seeds_to_try(USUAL_SEEDS)
    seen = compare_all(make_college, [*seeds, *HARD_SEEDS])
    assert all(seen[kind] >= len(seeds) / 50 for kind in ["no plan", "flagged", "safe", "stays"]), seen
    assert 0 < seen["needed more effort"] <= len(HARD_SEEDS) + len(seeds) / 1000, seen
    if seeds != USUAL_SEEDS:
        assert seen["unsure of credits only"] <= len(seeds) / 100, seen
    else:
        assert seen["unsure of credits only"] == 2, seen
