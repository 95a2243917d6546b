#!/usr/bin/env python3
"""Runs the built program for students whose old credits are wanted by several requirements at once."""
from support.audit import QUICK, audit_all
from support.universities import make_switcher

if __name__ == "__main__":
    # Every date and flag has to be settled. With seed 9, it can't tell whether the old courses could
    # satisfy one more requirement, and has to say so.
    doubts = audit_all(make_switcher, range(80), QUICK)
    assert doubts == {9: ["search gave up"]}, doubts
