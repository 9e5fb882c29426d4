#!/usr/bin/env python3
"""Large streams, the bulk speed, and resets, on real sockets."""
import hashlib
import os
import socket
import time
from concurrent.futures import ThreadPoolExecutor
from datetime import datetime, timedelta, timezone

from helpers.harness import MEGABYTE, Client, expect_reset, left, pair, relay, run


def large_streams_cross_whole_and_are_charged_exactly():
    with relay("large"), ThreadPoolExecutor() as pool:
        ends = pair("iqaluit", "browsing library", "library")
        streams = [os.urandom(32 * MEGABYTE) for _ in ends]
        senders = [pool.submit(end.send_and_finish, data) for end, data in zip(ends, streams)]
        received = pool.map(lambda end: hashlib.sha256(end.input.read()).digest(), reversed(ends))
        assert list(received) == [hashlib.sha256(data).digest() for data in streams]
        for sender in senders:
            sender.result()
        assert left("iqaluit", "spent") == 64 * MEGABYTE


def bulk_is_paced_and_cheaper_at_night():
    with relay("night", is_night=True), ThreadPoolExecutor() as pool:
        classroom, server = pair("arviat", f"bulk library {2 * MEGABYTE}", "library")
        office = Client("arviat")
        asked = datetime.now(timezone.utc)
        assert office.ask("TRANSFERS") == "OK 1"
        ends = datetime.fromisoformat(office.line().split()[-1])
        assert asked + timedelta(seconds=1.99) <= ends
        assert ends <= datetime.now(timezone.utc) + timedelta(seconds=3)

        started = time.monotonic()
        pool.submit(server.send_and_finish, bytes(2 * MEGABYTE))
        assert len(classroom.input.read()) == 2 * MEGABYTE
        assert time.monotonic() - started >= 1.9
        assert left("arviat", "spent") == 2 * MEGABYTE // 4


def a_session_that_is_cut_short_is_reset():
    for stop in ["kill", "terminate"]:
        with relay("cut") as process:
            classroom, server = pair("arviat", "browsing library", "library")
            server.say("the first half")
            assert classroom.line() == "the first half"
            getattr(process, stop)()
            expect_reset(classroom)
            assert process.wait(10) == (0 if stop == "terminate" else -9)

    with relay("cut"):
        assert left("arviat", "spent") == 2 * len("the first half\n")

        # Closing with unread input resets the server's connection, while its transfer is paused.
        classroom, server = Client("arviat"), Client("library")
        server.say("ANSWER\npaused until night")
        assert classroom.ask("CALL bulk library 99").startswith("OK")
        server.socket.recv(1, socket.MSG_PEEK)
        server.close()
        expect_reset(classroom)
        assert Client("arviat").ask("TRANSFERS") == "OK 0"


run([
    large_streams_cross_whole_and_are_charged_exactly,
    bulk_is_paced_and_cheaper_at_night,
    a_session_that_is_cut_short_is_reset,
])
