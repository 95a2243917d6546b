#!/usr/bin/env python3
"""Runs the built program for students with choices and dated limits, at universities of real size."""
from support.audit import QUICK, audit_all
from support.college import College
from support.printout import Printout, run
from support.timing import timed
from support.universities import make_university_with_choices, make_university


def check_free_choices_are_quick():
    """Thousands of choices that cost nothing add little time, even beside one that costs years."""
    college = College(*make_university(85))
    plain = Printout(college, run(college))
    planned = [code for codes in plain.plan.terms for code in codes]
    spare = [code for code in college.courses if code not in planned and code not in college.completed]
    late = next(code for code in spare if not college.needs[code] and "Fall" in college.courses[code]["offered"])
    spare.remove(late)

    for pinned, delays in [({}, {}), ({"Fall 2040": [late]}, {f"pinning {late}": len(plain.plan.terms)})]:
        usual_seconds, _ = timed(college.with_student(pinned=pinned))
        seconds, printout = timed(college.with_student(pinned=pinned, avoid=spare[::2], take=planned[:5]))
        print(f"{len(printout.college.choices())} choices: {seconds:.2f} s, against {usual_seconds:.2f} s")
        assert printout.delays == delays and "may be more" not in printout.doubts()
        assert seconds < 2 * usual_seconds + 1


if __name__ == "__main__":
    check_free_choices_are_quick()
    doubts = audit_all(make_university_with_choices, range(21, 37), QUICK)
    assert doubts == {23: ["may be more", "fewer credits"], 28: ["may be more"], 31: ["fewer credits"]}, doubts
