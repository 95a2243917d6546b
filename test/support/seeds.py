"""Lets a script be run by hand on other seeds than its usual ones."""
import sys


def seeds_to_try(usual):
    """The seeds that the command line asks for, by the first one and their number, or else the usual ones."""
    if not sys.argv[1:]:
        return usual
    first, count = map(int, sys.argv[1:])
    return range(first, first + count)
