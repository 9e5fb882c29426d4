#!/usr/bin/env python3
"""Pauses streams until a system with the usual settings has given up on their senders."""
import sys
from pathlib import Path

sys.path.insert(0, str(Path(__file__).resolve().parent.parent / "test"))
from helpers.harness import run
from helpers.paused_streams import SAMPLE_TRANSFERS, Stream, draw_streams, expect_to_outlast_pause


def paused_streams_outlast_their_senders_systems():
    small = draw_streams([(4, 200_000), (200_000, 3_000_000), (3_000_000, 8_000_000)])

    # A transfer that gave its true size is kept whatever that is.
    large = [Stream(megabytes * 10**6) for megabytes in [9, 11, 14, 20, 33, 34, 36, 38, 41, 45]]
    expect_to_outlast_pause(SAMPLE_TRANSFERS + small + large, seconds=480, is_hasty=False)


run([paused_streams_outlast_their_senders_systems])
