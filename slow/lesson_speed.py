#!/usr/bin/env python3
"""A lesson beside each kind of load that one school can make. Run it on a quiet machine."""
import itertools
import sys
from pathlib import Path

sys.path.insert(0, str(Path(__file__).resolve().parent.parent / "test"))
from helpers.harness import SCHOOLS, run
from helpers.load import speed_to_keep, time_lesson


def no_browsing_spoils_a_lesson():
    # Until its lesson starts, a lesson's session counts as browsing too.
    loads = [("browsing library", 0), ("browsing library", 495), (f"lesson {0:032}", 495)]
    spoiled = 0
    for school, (call, bookings), habit, is_slowed in itertools.product(
            SCHOOLS, loads, ["chatter", "flood"], [False, True]):
        kept, waits = time_lesson(school, bookings, habit, is_slowed, 6, call)
        spoiled += kept < speed_to_keep() or max(waits) > 0.1
    assert spoiled == 0, f"{spoiled} lessons were spoiled"


run([no_browsing_spoils_a_lesson])
