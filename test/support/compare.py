"""Compares all that the built program tells a student at a small college with the exact answers."""
import collections
import re

from .audit import check_stays
from .college import College
from .exhaustive import Exhaustive
from .printout import ALL_CHOICES, Flag, Printout, run


def check_credits(printout, exact):
    """Rule 9, whatever other doubts there are."""
    conditions = len(printout.plan.terms), frozenset(check_stays(printout))
    assert exact.can_finish_with_fewer(printout.new_credits + 1, *conditions), "it misses the printed plan"
    assert printout.may_be_lighter or not exact.can_finish_with_fewer(printout.new_credits, *conditions)
    if not printout.may_be_lighter:
        for satisfied in exact.full_ways(len(printout.plan.terms)):
            assert not exact.can_finish_with_fewer(printout.new_credits, len(printout.plan.terms), satisfied), satisfied


def soonest_without(college, phrases):
    return Exhaustive(college.without(phrases)).soonest(college.completed, 0)


def check_blame(college, message, seen):
    """Her choices are called the cause just if they are, and so is each one alone."""
    choices = college.choices()
    are_the_cause = bool(choices) and soonest_without(college, choices) is not None
    assert ("your choices are the cause" in message) == are_the_cause, message
    culprits = [phrase for phrase in choices if soonest_without(college, [phrase]) is not None]
    assert re.findall(r"^  Without (.*), you could graduate\.$", message, re.M) == culprits, message
    seen["blamed"] += len(culprits)


def check_delays(printout, seen):
    """Rule 12."""
    college, term_count = printout.college, len(printout.plan.terms)
    needed = {phrase: soonest_without(college, [phrase]) for phrase in college.choices()}
    delays = {phrase: count for phrase, count in needed.items() if count < term_count}
    if needed and (fewest := soonest_without(college, needed)) < min(needed.values()):
        delays[ALL_CHOICES] = fewest
    assert printout.delays == delays
    seen.update(phrase.split()[0] for phrase in delays)


def compare(college, seen):
    """Adds each kind of case that came up to the counts in `seen`."""
    exact, result = Exhaustive(college), run(college)
    term_count = exact.soonest(college.completed, 0)
    if term_count is None:
        assert result.returncode == 1 and "no plan earns this degree" in result.stderr and not result.stdout
        check_blame(college, result.stderr, seen)
        seen["no plan"] += 1
        return

    printout = Printout(college, result)
    check_credits(printout, exact)
    if doubts := printout.doubts():
        assert printout.min_terms <= term_count
        printout = Printout(college, run(college, "--effort", "100"))
        check_credits(printout, exact)
        seen["unsure of credits only" if doubts == ["fewer credits"] else "needed more effort"] += 1
    assert printout.min_terms == len(printout.plan.terms) == term_count and not printout.doubts()
    check_delays(printout, seen)

    flags, passed = {}, set(college.completed)
    loose = Exhaustive(college.after_failure()) if college.pins else exact
    for term, codes in enumerate(printout.plan.terms):
        passed.update(codes)
        for failed in codes:
            needed = loose.soonest(passed - {failed}, term + 1)
            if needed is None:
                flags[failed] = Flag(is_certain=True, term_count=None, is_exact=False, is_fatal=True)
                seen["fatal"] += 1
            elif needed > term_count:
                flags[failed] = Flag(is_certain=True, term_count=needed, is_exact=True)
            seen["flagged" if failed in flags else "safe"] += 1
    assert printout.flags == flags

    satisfied = frozenset(check_stays(printout))
    for name in college.requirements.keys() - satisfied:
        assert not exact.can_finish(frozenset(college.completed), 0, term_count, satisfied | {name}), name
    seen["stays"] += len(printout.stays)


def compare_all(make, seeds):
    """Compares the answers for the files that `make` returns for each seed, and counts the kinds of case."""
    seen = collections.Counter()
    for seed in seeds:
        try:
            compare(College(*make(seed)), seen)
        except AssertionError as error:
            raise AssertionError(f"seed {seed}: {error}") from error

    print(dict(seen))
    return seen
