#!/usr/bin/env python3
"""Transfers whose senders finish while they're paused. A system gives up on a closed socket after
some minutes. Here the senders ask theirs to do that in seconds, and slow/pauses.py waits it out."""
import time

from helpers.harness import MEGABYTE, relay, run
from helpers.load import busy_sessions
from helpers.paused_streams import SAMPLE_TRANSFERS, Stream, arrives, draw_streams
from helpers.paused_streams import expect_to_outlast_pause, open_stream, pause, resume, send


def a_paused_transfer_arrives_after_its_sender_has_gone():
    expect_to_outlast_pause(SAMPLE_TRANSFERS, seconds=12, is_hasty=True)


def so_does_any_paused_stream_of_up_to_8_mb():
    sizes = [(4, 20_000), (20_000, 200_000), (200_000, 3_000_000), (3_000_000, 8_000_000)]
    expect_to_outlast_pause(draw_streams(sizes), seconds=12, is_hasty=True)


def a_school_that_uses_up_its_memory_costs_no_other_a_transfer():
    with relay("small", is_night=True, bulk_speed=10**8, memory="1G") as process:
        for school in ["iqaluit", "arviat"]:
            pause(school)
        with busy_sessions("bulk library 3000000", "flood"):
            time.sleep(3)
            stream, data = Stream(20 * MEGABYTE), bytes(20 * MEGABYTE)
            sender, receiver = open_stream(stream)
            send(stream, sender, data, is_hasty=True)
            time.sleep(10)
            with open(f"/proc/{process.pid}/statm") as file:
                assert int(file.read().split()[1]) * 4096 < 300 * MEGABYTE
            resume()
            assert arrives(receiver, data)


run([
    a_paused_transfer_arrives_after_its_sender_has_gone,
    so_does_any_paused_stream_of_up_to_8_mb,
    a_school_that_uses_up_its_memory_costs_no_other_a_transfer,
])
