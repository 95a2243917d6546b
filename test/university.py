#!/usr/bin/env python3
"""Runs the built program on made-up universities of real size.

Only the search for fewer credits may give up, and it has to say so.
"""
from support.audit import QUICK, audit_all
from support.universities import make_university

if __name__ == "__main__":
    doubts = audit_all(make_university, range(45), QUICK)
    assert doubts == {seed: ["fewer credits"] for seed in [0, 8, 23, 24, 39]}, doubts
