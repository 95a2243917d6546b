#!/usr/bin/env python3
"""Runs the built program for students with substitutes, at universities of real size."""
from support.audit import QUICK, audit_all
from support.college import College
from support.timing import timed
from support.universities import make_university_with_substitutes, make_university


def check_many_substitutes_are_quick():
    """Half of a catalog of 4,000 courses replaces nearly all of the rest, in little more time."""
    college = College(*make_university(85))
    codes = list(college.courses)[40:]
    substitutes = dict(zip(codes[::2], codes[1::2]))
    usual_seconds, _ = timed(college.with_student(completed=list(substitutes)))
    seconds, _ = timed(college.with_student(completed=list(substitutes), substitutes=substitutes))
    print(f"{len(substitutes)} substitutes: {seconds:.2f} s, against {usual_seconds:.2f} s")
    assert seconds < 2 * usual_seconds + 1


if __name__ == "__main__":
    check_many_substitutes_are_quick()
    doubts = audit_all(make_university_with_substitutes, range(40, 64), QUICK)
    assert doubts == {49: ["fewer credits"], 59: ["may postpone"]}, doubts
