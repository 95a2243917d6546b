#!/usr/bin/env python3
"""Compares all that the built program prints with exact answers, for colleges of 8 to 13 courses.

It goes from the JSON files to the printed text, and uses every field that the README lists. To try
more colleges by hand, pass the first seed and the number of seeds.
"""
import collections
import random
import re
import sys

from support.audit import check_stays
from support.college import College
from support.exhaustive import Exhaustive
from support.printout import ALL_CHOICES, Flag, Printout, run

CALENDARS = [["Year"], ["Spring", "Fall"], ["Spring", "Summer", "Fall"], ["Winter", "Spring", "Summer", "Fall"]]
TAGS = ["lab", "upper"]

# A search gives up on these, small as they are, unless it's given more effort.
HARD_SEEDS = [101927, 200595, 402549]


def some_of(rng, items, chance):
    """At least one of the items."""
    return [item for item in items if rng.random() < chance] or [rng.choice(items)]


def make_quota(rng, within, tags, most):
    """A quota in any of its forms, and the courses that it selects."""
    quota = {"from": some_of(rng, within, 0.45)} if rng.random() < 0.7 else {}
    among = quota.get("from", within)
    tag = rng.choice(TAGS)
    if rng.random() < 0.35 and any(tag in tags[code] for code in among):
        quota["tag"], among = tag, [code for code in among if tag in tags[code]]

    if quota and len(among) <= most and rng.random() < 0.6:
        return quota, among
    for field in rng.choice([["courses"], ["courses"], ["credits"], ["courses", "credits"]]):
        count = rng.randint(1, min(most, len(among)))
        quota[field] = count if field == "courses" else rng.choice([2.25, 3]) * count
    return quota, among


def make_college(seed):
    rng = random.Random(seed)
    seasons = rng.choice(CALENDARS)
    codes = [f"C{number}" for number in range(rng.randint(8, 13))]
    tags = {code: [tag for tag in TAGS if rng.random() < 0.5] for code in codes}

    requirements = []
    for number in range(rng.randint(2, 4)):
        whole, among = make_quota(rng, codes, tags, 3)
        parts = [make_quota(rng, among, tags, 1)[0] for _ in range(rng.choice([0, 0, 1, 2]))]
        requirements.append({"name": f"R{number}", **whole, "including": parts})
    if rng.random() < 0.5 and any("upper" in each for each in tags.values()):
        requirements.append({"name": "Upper", "tag": "upper", "credits": rng.choice([6, 9, 12])})
    rng.shuffle(requirements)

    courses = []
    for number, code in enumerate(codes):
        earlier = codes if rng.random() < 0.05 else codes[:number]
        courses.append({
            "code": code,
            "title": rng.choice(["", "Writing II", "Étude\nin two lines"]),
            "credits": rng.choice([0, 0.1, 1.5, 2.25, 3, 3, 3, 3, 4, 4]),
            "offered": some_of(rng, seasons, 0.7) if rng.random() < 0.95 else [],
            "prerequisites": [" or ".join(some_of(rng, earlier, 0.1)) for _ in range(rng.randint(0, 4) // 2) if earlier],
            "tags": tags[code],
            "also_counts_toward": ["Upper"] * ("upper" in tags[code])
            + [f"R{other}" for other in range(4) if rng.random() < 0.06],
        })
    rng.shuffle(courses)

    student = {
        "completed": rng.choices(codes, k=rng.randint(0, 5)),
        "other_credits": rng.choice([0, 0, 0.2, 3]),
        "first_term": f"{rng.choice(seasons)} {rng.randint(2027, 2030)}",
        "max_credits": {season: rng.choice([4, 6, 6, 7.5, 9, 12]) for season in some_of(rng, seasons, 0.85)},
    }
    degree = {"name": "BA", "total_credits": rng.choice([0, 0, 15, 19.35, 24]), "requirements": requirements}
    return {"terms": seasons, "courses": courses}, degree, student


def check_credits(printout, exact):
    """Rule 9, whatever other doubts there are."""
    conditions = len(printout.plan.terms), frozenset(check_stays(printout))
    assert exact.can_finish_with_fewer(printout.new_credits + 1, *conditions), "it misses the printed plan"
    assert printout.may_be_lighter or not exact.can_finish_with_fewer(printout.new_credits, *conditions)
    if not printout.may_be_lighter:
        for satisfied in exact.full_ways(len(printout.plan.terms)):
            assert not exact.can_finish_with_fewer(printout.new_credits, len(printout.plan.terms), satisfied), satisfied


def soonest_without(college, phrases):
    return Exhaustive(college.without(phrases)).soonest(college.completed, 0)


def check_blame(college, message, seen):
    """Her choices are called the cause just if they are, and so is each one alone."""
    choices = college.choices()
    are_the_cause = bool(choices) and soonest_without(college, choices) is not None
    assert ("your choices are the cause" in message) == are_the_cause, message
    culprits = [phrase for phrase in choices if soonest_without(college, [phrase]) is not None]
    assert re.findall(r"^  Without (.*), you could graduate\.$", message, re.M) == culprits, message
    seen["blamed"] += len(culprits)


def check_delays(printout, seen):
    """Rule 12."""
    college, term_count = printout.college, len(printout.plan.terms)
    needed = {phrase: soonest_without(college, [phrase]) for phrase in college.choices()}
    delays = {phrase: count for phrase, count in needed.items() if count < term_count}
    if needed and (fewest := soonest_without(college, needed)) < min(needed.values()):
        delays[ALL_CHOICES] = fewest
    assert printout.delays == delays
    seen.update(phrase.split()[0] for phrase in delays)


def check(college, seen):
    exact, result = Exhaustive(college), run(college)
    term_count = exact.soonest(college.completed, 0)
    if term_count is None:
        assert result.returncode == 1 and "no plan earns this degree" in result.stderr and not result.stdout
        check_blame(college, result.stderr, seen)
        seen["no plan"] += 1
        return

    printout = Printout(college, result)
    check_credits(printout, exact)
    if doubts := printout.doubts():
        assert printout.min_terms <= term_count
        printout = Printout(college, run(college, "--effort", "100"))
        check_credits(printout, exact)
        seen["unsure of credits only" if doubts == ["fewer credits"] else "needed more effort"] += 1
    assert printout.min_terms == len(printout.plan.terms) == term_count and not printout.doubts()
    check_delays(printout, seen)

    flags, passed = {}, set(college.completed)
    loose = Exhaustive(college.after_failure()) if college.pins else exact
    for term, codes in enumerate(printout.plan.terms):
        passed.update(codes)
        for failed in codes:
            needed = loose.soonest(passed - {failed}, term + 1)
            if needed is None:
                flags[failed] = Flag(is_certain=True, term_count=None, is_exact=False, is_fatal=True)
                seen["fatal"] += 1
            elif needed > term_count:
                flags[failed] = Flag(is_certain=True, term_count=needed, is_exact=True)
            seen["flagged" if failed in flags else "safe"] += 1
    assert printout.flags == flags

    satisfied = frozenset(check_stays(printout))
    for name in college.requirements.keys() - satisfied:
        assert not exact.can_finish(frozenset(college.completed), 0, term_count, satisfied | {name}), name
    seen["stays"] += len(printout.stays)


if __name__ == "__main__":
    first, count = map(int, sys.argv[1:]) if sys.argv[1:] else (0, 1200)
    seen = collections.Counter()
    for seed in [*range(first, first + count), *HARD_SEEDS]:
        try:
            check(College(*make_college(seed)), seen)
        except AssertionError as error:
            raise AssertionError(f"seed {seed}: {error}") from error

    print(dict(seen))
    assert all(seen[kind] >= count / 50 for kind in ["no plan", "flagged", "safe", "stays"]), seen
    assert 0 < seen["needed more effort"] <= len(HARD_SEEDS) + count / 1000, seen
    if sys.argv[1:]:
        assert seen["unsure of credits only"] <= count / 100, seen
    else:
        assert seen["unsure of credits only"] == 2, seen
