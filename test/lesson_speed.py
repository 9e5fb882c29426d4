#!/usr/bin/env python3
"""A lesson beside a school that's slowed and has many bookings. Other scripts run beside this one,
so it judges the usual delay. slow/lesson_speed.py judges the worst."""
import statistics

from helpers.harness import run
from helpers.load import speed_to_keep, time_lesson


def slowed_chatter_doesnt_spoil_another_schools_lesson():
    kept, waits = time_lesson("arviat", 495, "chatter", is_slowed=True, seconds=2)
    assert kept >= speed_to_keep()
    assert statistics.median(waits) < 0.1


run([slowed_chatter_doesnt_spoil_another_schools_lesson])
