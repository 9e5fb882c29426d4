#!/usr/bin/env python3
"""Transfers whose senders finish while they're paused. A system gives up on a closed socket after
some minutes. Here the senders ask theirs to do that in seconds, and slow/pauses.py waits it out."""
from finishing import TICKET, draw_streams, expect_to_outlast_pause
from harness import run


def a_paused_transfer_arrives_after_its_sender_has_gone():
    expect_to_outlast_pause(TICKET, seconds=12, is_hasty=True)


def so_does_any_paused_stream_of_up_to_8_mb():
    sizes = [(4, 20_000), (20_000, 200_000), (200_000, 3_000_000), (3_000_000, 8_000_000)]
    expect_to_outlast_pause(draw_streams(sizes), seconds=12, is_hasty=True)


run([a_paused_transfer_arrives_after_its_sender_has_gone, so_does_any_paused_stream_of_up_to_8_mb])
