"""Checks what the built program tells a student at a university of real size.

No model is exact at this size. So whatever is called possible has to be shown by a plan that passes
our own check, and whatever is called impossible has to withstand a second planner, the challenger.
"""
import multiprocessing
import random
import time
from dataclasses import dataclass

from .challenger import Challenger
from .college import College, Plan
from .printout import ALL_CHOICES, Printout, run


@dataclass
class Depth:
    tries: int  # For each of the challenger's searches.
    failures: int  # How many flagged courses she fails, one at a time, and how many others.


QUICK = Depth(tries=15, failures=2)
DEEP = Depth(tries=50, failures=1000)


def challenger_plan(printout, term_count, depth, **conditions):
    hints = [code for codes in printout.plan.terms for code in codes]
    return Challenger(printout.college, term_count, hints=hints, **conditions).find(depth.tries)


def check_date(printout, depth):
    """Rule 6."""
    if printout.min_terms > 0:
        sooner = challenger_plan(printout, printout.min_terms - 1, depth)
        assert not sooner, f"she can finish sooner: {sooner}"


def check_stays(printout):
    """A course that would complete another requirement stays only if it's needed, and she's told.

    Returns the requirements that completed courses satisfy.
    """
    college = printout.college
    old = {name: college.completed.intersection(codes) for name, codes in printout.plan.counted.items()}
    satisfied = [name for name in old if college.meets(name, old[name])]

    stays = set()
    for to in old.keys() - satisfied:
        for code in [code for code in college.completed if college.meets(to, old[to] | {code})]:
            holders = [name for name in old if code in old[name] and not college.may_share(code, name)]
            assert holders and not college.may_share(code, to), f"{code} is free to complete {to}"
            [holder] = holders
            if holder in satisfied and not college.meets(holder, old[holder] - {code}):
                continue

            assert not college.meets(holder, set(printout.plan.counted[holder]) - {code}), f"{holder} can spare {code}"
            stays.add((code, to, holder))
    assert stays == printout.stays.keys(), stays ^ printout.stays.keys()
    return satisfied


def check_reassignment(printout, depth):
    """Rule 5."""
    satisfied = check_stays(printout)

    # Even if the program owns up to giving up, it mustn't miss a move that the challenger can find.
    for to in sorted({to for _, to, _ in printout.stays}):
        better = challenger_plan(printout, len(printout.plan.terms), depth, by_old_credits=satisfied + [to])
        assert not better, f"completed courses could satisfy {to} too: {better}"


def check_credits(printout):
    """Rule 9. Where it has no doubt, searching ten times as long saves no credits."""
    if printout.doubts():
        return
    other = Printout(printout.college, run(printout.college, "--effort", "10"))
    if set(check_stays(other)) >= set(check_stays(printout)):
        assert other.new_credits >= printout.new_credits, f"fewer credits are enough: {other.plan}"


def check_order(printout):
    """Rule 15. Where neither has a doubt, listing the requirements in reverse changes no date or total."""
    if printout.doubts():
        return
    catalog, degree, student = printout.college.files
    college = College(catalog, degree | {"requirements": degree["requirements"][::-1]}, student)
    other = Printout(college, run(college))
    if not other.doubts():
        assert len(other.plan.terms) == len(printout.plan.terms), "the order changes her date"
        assert other.new_credits == printout.new_credits, "the order changes her credits"


def check_delays(printout, depth):
    """Rule 12."""
    college, delays = printout.college, printout.delays
    choices = college.choices()
    groups = {phrase: [phrase] for phrase in choices} | {ALL_CHOICES: choices}
    for phrase, term_count in delays.items():
        relaxed = college.without(groups[phrase])
        if not Challenger(relaxed, term_count).find(depth.tries):
            assert len(Printout(relaxed, run(relaxed)).plan.terms) <= term_count, f"{phrase} costs less than it says"

    if not choices or "may be more" in printout.doubts():
        return

    # She may avoid hundreds of courses, so just a few of those that go unmentioned are tried.
    unmentioned = [phrase for phrase in choices if phrase.startswith("avoiding") and phrase not in delays]
    hints = [code for codes in printout.plan.terms for code in codes]
    for phrase in groups.keys() - unmentioned[depth.failures:]:
        stated = delays.values() if phrase == ALL_CHOICES else [delays[phrase]] if phrase in delays else []
        if term_count := min([len(printout.plan.terms), *stated]):
            sooner = Challenger(college.without(groups[phrase]), term_count - 1, hints=hints).find(depth.tries)
            assert not sooner, f"{phrase} costs more than it says: {sooner}"


def replanned(college, history):
    """The program's own plan for her once those terms are over, joined to them and checked."""
    student, passed = college.files[2], college.completed.union(*history)

    def is_ahead(name):
        return name in college.seasons or college.term_number(name) >= len(history)

    later = college.with_student(
        completed=sorted(passed),
        first_term=college.term_name(len(history)),
        max_credits={name: limit for name, limit in student["max_credits"].items() if is_ahead(name)},
        take=sorted(college.wishes - passed),
        pinned={},
        away=[name for name in student.get("away", []) if is_ahead(name)],
    )
    rest = Printout(later, run(later)).plan
    plan = Plan(history + rest.terms, rest.counted)
    college.after_failure().check(plan)
    return plan


def check_failure(printout, failed, depth):
    """Rule 7, and that a flag and its date are true."""
    terms = printout.plan.terms
    term = next(term for term, codes in enumerate(terms) if failed in codes)
    history = [[code for code in codes if code != failed] for codes in terms[: term + 1]]
    flag = printout.flags.get(failed)

    enough = flag.term_count if flag else len(terms)
    if enough and not challenger_plan(printout, enough, depth, history=history):
        assert len(replanned(printout.college, history).terms) <= enough, f"failing {failed} costs more than it says"

    if flag and flag.is_certain:
        too_few = flag.term_count - 1 if flag.is_exact else 2 * len(terms) if flag.is_fatal else len(terms)
        recovery = challenger_plan(printout, too_few, depth, history=history)
        assert not recovery, f"failing {failed} costs less than it says: {recovery}"


def audit(seed, files, depth):
    """Returns the program's doubts, and whether the challenger could match its date."""
    college = College(*files)
    start = time.monotonic()
    try:
        printout = Printout(college, run(college))
        seconds = time.monotonic() - start
        check_date(printout, depth)
        check_reassignment(printout, depth)
        check_credits(printout)
        check_order(printout)
        check_delays(printout, depth)

        planned = [code for codes in printout.plan.terms for code in codes]
        random.Random(seed).shuffle(planned)
        for is_flagged in [False, True]:
            for failed in [code for code in planned if (code in printout.flags) == is_flagged][: depth.failures]:
                check_failure(printout, failed, depth)
    except AssertionError as error:
        raise AssertionError(f"seed {seed}: {error}") from error

    print(", ".join([f"seed {seed}: {len(college.courses)} courses, {seconds:.2f} s", *printout.doubts()]), flush=True)
    return printout.doubts(), challenger_plan(printout, len(printout.plan.terms), depth) is not None


def audit_all(make, seeds, depth):
    """Audits the files that `make` returns for each seed, and returns the doubts by seed."""
    with multiprocessing.Pool(2 if depth is QUICK else None) as pool:
        results = pool.starmap(audit, [(seed, make(seed), depth) for seed in seeds], chunksize=1)

    matched = sum(is_matched for _, is_matched in results)
    assert matched >= 0.7 * len(results), f"the challenger is too weak to show much: it matched {matched} dates"
    return {seed: doubts for seed, (doubts, _) in zip(seeds, results) if doubts}
