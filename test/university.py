#!/usr/bin/env python3
"""Runs the built program, $PROGRAM, on made-up universities of real size.

It reads each printed plan back, and checks it against the JSON files with its own code.
To try more universities by hand, pass the first seed and the number of seeds.
"""
import json
import os
import random
import re
import subprocess
import sys
import time
from decimal import Decimal

SEASONS = ["Spring", "Summer", "Fall"]


def make_department(rng, name, size, credit_values):
    courses = []
    for number in range(size):
        level = 1 + 4 * number // size
        lower = [course["code"] for course in courses[: max(0, number - 1)]][-12:]
        need_count = 0 if not lower else rng.choice([0, 0, 1] if level == 1 else [0, 1, 1, 1, 2])
        offered = rng.choice([["Fall"], ["Spring"], ["Fall", "Spring"], ["Fall", "Spring"], SEASONS])
        courses.append({
            "code": f"{name}-{level}{number:02}",
            "credits": rng.choice(credit_values),
            "offered": offered,
            "prerequisites": [
                " or ".join(rng.sample(lower, min(len(lower), rng.choice([1, 1, 2]))))
                for _ in range(need_count)
            ],
            "tags": ["advanced"] * (level == 4)
            + [f"area{area}" for area in range(5) if level <= 2 and rng.random() < 0.12],
            "also_counts_toward": ["Writing"] * (rng.random() < 0.08),
        })
    return courses


def make_university(seed):
    rng = random.Random(seed)
    credit_values = rng.choice([[3], [3, 3, 4], [3, 3, 3, 3, 4, 4, 1], [3] * 12 + [4] * 5 + [1.5, 2, 5]])
    departments = [
        make_department(rng, f"D{index}", 40, credit_values)
        for index in range(rng.choice([5, 20, 100]))
    ]
    courses = [course for department in departments for course in department]
    major, support, old_major = ([course["code"] for course in each] for each in departments[:3])
    writing = [course["code"] for course in courses if course["also_counts_toward"]]
    requirements = [
        {"name": "Core", "from": rng.sample(major[:24], 8)},
        {"name": "Track", "from": rng.sample(major[12:], 10), "courses": 2},
        {"name": "Electives", "from": major[16:], "courses": 4,
         "including": [{"tag": "advanced", "courses": 1}]},
        {"name": "Support", "from": support[:20] + old_major[:6], "credits": 12},
        {"name": "Writing", "from": writing, "courses": 2},
    ] + [
        {"name": f"Area{area}", "tag": f"area{area}", rng.choice(["courses", "credits"]): 3}
        for area in range(rng.randint(2, 5))
    ]
    easy = [course["code"] for course in courses if not course["prerequisites"]]
    limit = rng.choice([9, 12, 15, 15, 16, 17, 18])
    student = {
        "completed": old_major[: rng.randint(0, 10)] + rng.sample(easy, rng.randint(0, 12)),
        "first_term": rng.choice(["Fall 2027", "Spring 2028"]),
        "max_credits": {"Fall": limit, "Spring": limit} | rng.choice([{}, {}, {"Summer": 6}]),
    }
    degree = {"name": "BS", "total_credits": rng.choice([0, 120, 120]), "requirements": requirements}
    return {"terms": SEASONS, "courses": courses}, degree, student


def check(output, catalog, degree, student):
    courses = {course["code"]: course for course in catalog["courses"]}

    def credits(codes):
        return sum(Decimal(str(courses[code]["credits"])) for code in codes)

    passed = set(student["completed"])
    terms = re.findall(r"^(\w+) (\d+): (\S+) .*\n((?:  .*\n)*)", output, re.M)
    dates = [(int(year), SEASONS.index(season)) for season, year, _, _ in terms]
    assert dates == sorted(set(dates)) and f"{terms[-1][0]} {terms[-1][1]}" in output.split("\n")[0]
    for season, _, load, rows in terms:
        codes = [row[4:].split()[0] for row in rows.splitlines()]
        assert credits(codes) == Decimal(load if codes else 0) <= student["max_credits"][season]
        for code in codes:
            assert code not in passed and season in courses[code]["offered"], code
            assert all(passed & set(need.split(" or ")) for need in courses[code]["prerequisites"]), code
        passed |= set(codes)

    total = Decimal(re.search(r"^Credits: .* = ([\d.]+)", output, re.M)[1])
    assert total == credits(passed) >= degree["total_credits"]

    counted, name = {}, None
    for head, codes in re.findall(r"^  (.*?) +(?:completed|planned) +(.*)", output, re.M):
        name = head or name
        counted.setdefault(name, []).extend(codes.split(", "))

    used_up = []
    for requirement in degree["requirements"]:
        codes = counted[requirement["name"]]
        assert len(set(codes)) == len(codes) and set(codes) <= passed
        used_up += [code for code in codes if requirement["name"] not in courses[code]["also_counts_toward"]]
        for quota in [requirement] + requirement.get("including", []):
            fitting = [
                code for code in codes
                if code in quota.get("from", [code]) and ("tag" not in quota or quota["tag"] in courses[code]["tags"])
            ]
            count = quota.get("courses", 0 if "credits" in quota else len(quota.get("from", [])))
            assert len(fitting) >= count and credits(fitting) >= quota.get("credits", 0), quota
    assert len(set(used_up)) == len(used_up)


def run(seed):
    """Returns whether every search reached an answer."""
    files = make_university(seed)
    names = ["catalog.json", "degree.json", "student.json"]
    for name, contents in zip(names, files):
        with open(name, "w") as file:
            json.dump(contents, file)

    start = time.monotonic()
    result = subprocess.run([os.environ["PROGRAM"], *names], capture_output=True, text=True)
    seconds = time.monotonic() - start
    assert result.returncode == 0, f"seed {seed}: {result.stderr}"
    check(result.stdout, *files)

    doubts = [words for words in ["possible sooner", "may postpone", "at the latest"] if words in result.stdout]
    print(f"seed {seed}: {len(files[0]['courses'])} courses, {seconds:.2f} s", *doubts, sep=", ")
    return not doubts


first, count = map(int, sys.argv[1:]) if sys.argv[1:] else (0, 45)
unsettled = [seed for seed in range(first, first + count) if not run(seed)]
assert not unsettled, f"a search gave up for seeds {unsettled}"
