#!/usr/bin/env python3
"""Does as small_colleges.py does, for students with substitutes. Half of them have choices too.

To try more colleges by hand, pass the first seed and the number of seeds.
"""
from support.college import College
from support.compare import compare_all
from support.seeds import seeds_to_try
from support.small_inputs import make_college_with_substitutes


def count_corners(college, seen):
    """Counts the places where a substitute meets itself, or a condition by its own tag alone."""
    for whole, *parts in college.requirements.values():
        for code, replaced in college.substitutes.items():
            seen["both places"] += {code, replaced} <= whole.places
            seen["own tag"] += any(code in part.among and not {code, replaced} & part.places for part in parts)


if __name__ == "__main__":
    seeds = seeds_to_try(range(800))
    seen = compare_all(make_college_with_substitutes, seeds)
    for seed in seeds:
        count_corners(College(*make_college_with_substitutes(seed)), seen)

    kinds = ["both places", "own tag", "no plan", "blamed", "taking", "flagged", "safe", "stays"]
    assert all(seen[kind] >= len(seeds) / 200 for kind in kinds), seen
    assert seen["needed more effort"] <= len(seeds) / 1000, seen
    assert seen["unsure of credits only"] <= len(seeds) / 100, seen
