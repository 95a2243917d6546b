#!/usr/bin/env python3
"""Runs the built program on made-up universities of real size, where no search should give up."""
from audit import QUICK, audit_all
from made_up import make_university

if __name__ == "__main__":
    doubts = audit_all(make_university, range(45), QUICK)
    assert not doubts, f"a search gave up: {doubts}"
