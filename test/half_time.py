#!/usr/bin/env python3
"""Times the built program for students who take 6 credits a term, at universities of real size."""
from support.college import College
from support.printout import Printout, run
from support.universities import make_overlapping

HALF_TIME = {"Fall": 6, "Spring": 6}
WITH_SUMMERS = HALF_TIME | {"Summer": 3}


def plan_within_a_minute(seed, max_credits):
    college = College(*make_overlapping(seed)).with_student(max_credits=max_credits)
    return Printout(college, run(college, timeout=60))


if __name__ == "__main__":
    for seed, max_credits, date in [(24, HALF_TIME, "Spring 2034"), (3, WITH_SUMMERS, "Spring 2035")]:
        printout = plan_within_a_minute(seed, max_credits)
        assert len(printout.plan.terms) <= printout.college.term_number(date) + 1, seed
