#!/usr/bin/env python3
"""Times the built program where requirements compete for a few courses, among unrelated electives."""
from college import College
from made_up import make_crowded
from printout import Printout, run

if __name__ == "__main__":
    for shape in [(299, 28, 1000), (299, 28, 200), (246, 24, 200)]:
        college = College(*make_crowded(*shape))
        printout = Printout(college, run(college, timeout=60))
        assert printout.text.startswith("BA: the soonest you can finish is Spring 2031.\n"), shape
