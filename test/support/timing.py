"""Times the built program."""
import os

from .college import College
from .printout import Printout, run
from .universities import make_overlapping

HALF_TIME = {"Fall": 6, "Spring": 6}
WITH_SUMMERS = HALF_TIME | {"Summer": 3}


def timed(college):
    """Returns a run's seconds of processor time, and what it printed."""
    start = os.times().children_user
    result = run(college)
    return os.times().children_user - start, Printout(college, result)


def plan_within_a_minute(seed, max_credits):
    college = College(*make_overlapping(seed)).with_student(max_credits=max_credits)
    return Printout(college, run(college, timeout=60))
