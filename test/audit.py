"""Checks what the built program tells a student at a university of real size."""
import time

from college import College
from printout import Printout, run


def audit(seed, files):
    college = College(*files)
    print(f"seed {seed}: {len(college.courses)} courses", end=", ", flush=True)
    start = time.monotonic()
    printout = Printout(college, run(college))
    print(f"{time.monotonic() - start:.2f} s", *printout.doubts(), sep=", ")
    return printout
