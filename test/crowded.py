#!/usr/bin/env python3
"""Times the built program where requirements compete for a few courses, among unrelated electives."""
from support.college import College
from support.printout import Printout, run
from support.universities import make_crowded


def outcome(seed, electives):
    """Her plan's terms, or the exit code if there's none. Either has to come within a minute."""
    college = College(*make_crowded(seed, 22 + seed % 9, electives))
    result = run(college, timeout=60)
    if result.returncode in (1, 4):
        return f"exit {result.returncode}"
    return len(Printout(college, result).plan.terms)


if __name__ == "__main__":
    for shape in [(299, 28, 1000), (299, 28, 200), (246, 24, 200)]:
        college = College(*make_crowded(*shape))
        printout = Printout(college, run(college, timeout=60))
        assert printout.text.startswith("BA: the soonest you can finish is Spring 2031.\n"), shape

    # Forty electives are all that she could use, so more of them change nothing.
    for seed in range(600, 670):
        assert outcome(seed, 1000) == outcome(seed, 40), seed
