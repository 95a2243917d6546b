#!/usr/bin/env python3
"""Does as small_colleges.py does, for students with substitutes. Half of them have choices too.

To try more colleges by hand, pass the first seed and the number of seeds.
"""
import collections
import random
import sys

from support.college import College
from small_choices import make_steered
from small_colleges import check, make_college


def make_substituted(seed):
    catalog, degree, student = (make_steered if seed % 2 else make_college)(seed)
    rng = random.Random(f"substitutes {seed}")

    # Most random degrees are only just within reach, and a substitute takes a course away.
    degree["requirements"] = degree["requirements"][: rng.choice([1, 2, 2, 5])]
    degree["total_credits"] = rng.choice([0, 12, degree["total_credits"]])
    if labs := [course["code"] for course in catalog["courses"] if "lab" in course["tags"]]:
        listed = [rng.choice(labs)] + [course["code"] for course in rng.sample(catalog["courses"], 3)]
        condition = {"tag": "lab", "courses": 1}
        degree["requirements"].append({"name": "Lab", "from": listed, "courses": 1, "including": [condition]})

    college = College(catalog, degree, student)
    spare = sorted(college.courses.keys() - college.completed - college.wishes - college.avoided)
    rng.shuffle(spare)
    substitutes = [code for code in sorted(college.completed) if rng.random() < 0.7]
    return college.with_student(substitutes=dict(zip(substitutes, spare)))


def count_corners(college, seen):
    """Counts the places where a substitute meets itself, or a condition by its own tag alone."""
    for whole, *parts in college.requirements.values():
        for code, replaced in college.substitutes.items():
            seen["both places"] += {code, replaced} <= whole.places
            seen["own tag"] += any(code in part.among and not {code, replaced} & part.places for part in parts)


if __name__ == "__main__":
    first, count = map(int, sys.argv[1:]) if sys.argv[1:] else (0, 800)
    seen = collections.Counter()
    for seed in range(first, first + count):
        college = make_substituted(seed)
        count_corners(college, seen)
        try:
            check(college, seen)
        except AssertionError as error:
            raise AssertionError(f"seed {seed}: {error}") from error

    print(dict(seen))
    kinds = ["both places", "own tag", "no plan", "blamed", "taking", "flagged", "safe", "stays"]
    assert all(seen[kind] >= count / 200 for kind in kinds), seen
    assert seen["needed more effort"] <= count / 1000, seen
    assert seen["unsure of credits only"] <= count / 100, seen
