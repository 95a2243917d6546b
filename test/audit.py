"""Checks what the built program tells a student at a university of real size.

No model is exact at this size. So whatever is called possible has to be shown by a plan that passes
our own check, and whatever is called impossible has to withstand a rival planner.
"""
import multiprocessing
import random
import time
from dataclasses import dataclass

from college import College, Plan
from printout import Printout, run
from rival import Rival


@dataclass
class Depth:
    tries: int  # For each of the rival's searches.
    failures: int  # How many flagged courses she fails, one at a time, and how many others.


QUICK = Depth(tries=15, failures=2)
DEEP = Depth(tries=50, failures=1000)


def rival_plan(printout, term_count, depth, **conditions):
    hints = [code for codes in printout.plan.terms for code in codes]
    return Rival(printout.college, term_count, hints=hints, **conditions).find(depth.tries)


def check_date(printout, depth):
    """Rule 6."""
    if printout.min_terms > 0:
        sooner = rival_plan(printout, printout.min_terms - 1, depth)
        assert not sooner, f"she can finish sooner: {sooner}"


def check_stays(printout):
    """A course that would complete another requirement stays only if it's needed, and she's told.

    Returns the requirements that completed courses satisfy.
    """
    college = printout.college
    old = {name: college.completed.intersection(codes) for name, codes in printout.plan.counted.items()}
    satisfied = [name for name in old if college.meets(name, old[name])]

    stays = set()
    for to in old.keys() - satisfied:
        for code in [code for code in college.completed if college.meets(to, old[to] | {code})]:
            holders = [name for name in old if code in old[name] and not college.may_share(code, name)]
            assert holders and not college.may_share(code, to), f"{code} is free to complete {to}"
            [holder] = holders
            if holder in satisfied and not college.meets(holder, old[holder] - {code}):
                continue

            assert not college.meets(holder, set(printout.plan.counted[holder]) - {code}), f"{holder} can spare {code}"
            stays.add((code, to, holder))
    assert stays == printout.stays.keys(), stays ^ printout.stays.keys()
    return satisfied


def check_reassignment(printout, depth):
    """Rule 5."""
    satisfied = check_stays(printout)

    # Even if the program owns up to giving up, it mustn't miss a move that the rival can find.
    for to in sorted({to for _, to, _ in printout.stays}):
        better = rival_plan(printout, len(printout.plan.terms), depth, by_old_credits=satisfied + [to])
        assert not better, f"completed courses could satisfy {to} too: {better}"


def check_credits(printout):
    """Rule 9. Where it has no doubt, searching ten times as long saves no credits."""
    if printout.doubts():
        return
    other = Printout(printout.college, run(printout.college, "--effort", "10"))
    if set(check_stays(other)) >= set(check_stays(printout)):
        assert other.new_credits >= printout.new_credits, f"fewer credits are enough: {other.plan}"


def replanned(college, history):
    """The program's own plan for her once those terms are over, joined to them and checked."""
    catalog, degree, student = college.files
    passed = sorted(college.completed.union(*history))
    later = College(catalog, degree, student | {"completed": passed, "first_term": college.term_name(len(history))})
    rest = Printout(later, run(later)).plan
    plan = Plan(history + rest.terms, rest.counted)
    college.check(plan)
    return plan


def check_failure(printout, failed, depth):
    """Rule 7, and that a flag and its date are true."""
    terms = printout.plan.terms
    term = next(term for term, codes in enumerate(terms) if failed in codes)
    history = [[code for code in codes if code != failed] for codes in terms[: term + 1]]
    flag = printout.flags.get(failed)

    enough = flag.term_count if flag else len(terms)
    if enough and not rival_plan(printout, enough, depth, history=history):
        assert len(replanned(printout.college, history).terms) <= enough, f"failing {failed} costs more than it says"

    if flag and flag.is_certain:
        too_few = flag.term_count - 1 if flag.is_exact else len(terms)
        recovery = rival_plan(printout, too_few, depth, history=history)
        assert not recovery, f"failing {failed} costs less than it says: {recovery}"


def audit(seed, files, depth):
    """Returns the program's doubts, and whether the rival could match its date."""
    college = College(*files)
    start = time.monotonic()
    try:
        printout = Printout(college, run(college))
        seconds = time.monotonic() - start
        check_date(printout, depth)
        check_reassignment(printout, depth)
        check_credits(printout)

        planned = [code for codes in printout.plan.terms for code in codes]
        random.Random(seed).shuffle(planned)
        for is_flagged in [False, True]:
            for failed in [code for code in planned if (code in printout.flags) == is_flagged][: depth.failures]:
                check_failure(printout, failed, depth)
    except AssertionError as error:
        raise AssertionError(f"seed {seed}: {error}") from error

    print(", ".join([f"seed {seed}: {len(college.courses)} courses, {seconds:.2f} s", *printout.doubts()]), flush=True)
    return printout.doubts(), rival_plan(printout, len(printout.plan.terms), depth) is not None


def audit_all(make, seeds, depth):
    """Audits the files that `make` returns for each seed, and returns the doubts by seed."""
    with multiprocessing.Pool(2 if depth is QUICK else None) as pool:
        results = pool.starmap(audit, [(seed, make(seed), depth) for seed in seeds], chunksize=1)

    matched = sum(is_matched for _, is_matched in results)
    assert matched >= 0.7 * len(results), f"the rival is too weak to show much: it matched {matched} dates"
    return {seed: doubts for seed, (doubts, _) in zip(seeds, results) if doubts}
