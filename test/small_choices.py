#!/usr/bin/env python3
"""Does as small_colleges.py does, for students with choices and dated limits.

To try more colleges by hand, pass the first seed and the number of seeds.
"""
import collections
import random
import sys

from support.college import College
from small_colleges import check, make_college


def make_steered(seed):
    catalog, degree, student = make_college(seed)
    rng = random.Random(f"choices {seed}")

    # Most random degrees are only just within reach, which leaves nothing to steer.
    degree["requirements"] = degree["requirements"][: rng.choice([1, 2, 2, 5])]
    for course in catalog["courses"]:
        course["offered"] = course["offered"] or catalog["terms"]

    plain = College(catalog, degree, student)
    dates = [plain.term_name(term) for term in range(2 * len(plain.seasons) + 1)]
    if len(student["max_credits"]) > 1 and rng.random() < 0.2:
        student["max_credits"].popitem()
    for date in rng.sample(dates, rng.choice([0, 0, 1, 2, 3])):
        student["max_credits"][date] = rng.choice([0, 3, 4, 6, 9])

    student |= {"take": [], "pinned": {}, "avoid": [], "away": rng.choices(dates, k=rng.choice([0, 0, 1, 2]))}
    for code, course in plain.courses.items():
        if code in plain.completed or rng.random() < 0.7:
            continue
        field = rng.choice(["take", "take", "pinned", "avoid", "avoid"])
        if field == "pinned":
            offered = [date for date in dates[len(course["prerequisites"]):] if date.split()[0] in course["offered"]]
            student[field].setdefault(rng.choice(offered or dates), []).append(code)
        else:
            student[field].insert(0, code)
    return catalog, degree, student


if __name__ == "__main__":
    first, count = map(int, sys.argv[1:]) if sys.argv[1:] else (0, 800)
    seen = collections.Counter()
    for seed in range(first, first + count):
        try:
            check(College(*make_steered(seed)), seen)
        except AssertionError as error:
            raise AssertionError(f"seed {seed}: {error}") from error

    print(dict(seen))
    kinds = ["taking", "pinning", "avoiding", "being", "any", "blamed", "fatal", "flagged", "safe"]
    assert all(seen[kind] >= count / 200 for kind in kinds), seen
    assert seen["needed more effort"] <= count / 1000, seen
    assert seen["unsure of credits only"] <= count / 100, seen
