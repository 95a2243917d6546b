#!/usr/bin/env python3
"""Times the built program for students who take 6 credits a term, at universities of real size."""
from support.timing import HALF_TIME, WITH_SUMMERS, plan_within_a_minute

if __name__ == "__main__":
    for seed, max_credits, date in [(24, HALF_TIME, "Spring 2034"), (3, WITH_SUMMERS, "Spring 2035")]:
        printout = plan_within_a_minute(seed, max_credits)
        assert len(printout.plan.terms) <= printout.college.term_number(date) + 1, seed
