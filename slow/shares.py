#!/usr/bin/env python3
"""Times transfers that share a school's bulk speed, on real sockets."""
import sys
import time
from concurrent.futures import ThreadPoolExecutor
from contextlib import suppress
from pathlib import Path

sys.path.insert(0, str(Path(__file__).resolve().parent.parent / "test"))
from helpers.harness import Client, pair, relay, run
from helpers.load import busy_sessions

SPEED = 1_000_000


def carried(school):
    office = Client(school)
    count = int(office.ask("TRANSFERS").removeprefix("OK "))
    return [int(office.line().split()[2]) for _ in range(count)]


def expect_even(counts):
    share = 30 * SPEED / len(counts)
    print(f"{len(counts)} transfers carried from {min(counts)} to {max(counts)}", flush=True)
    assert 0.95 * share <= min(counts) and max(counts) <= 1.05 * min(share, min(counts))


def a_download_beside_a_two_way_transfer_ends_on_time():
    def seconds_to_read(end):
        end.input.read()
        return time.monotonic() - began

    with ThreadPoolExecutor(8) as pool, relay("two-way", is_night=True, bulk_speed=SPEED):
        ends = pair("arviat", "bulk library 15000000", "library")
        ends += pair("arviat", "bulk library 40000000", "library")
        began = time.monotonic()
        for end, megabytes in zip(ends, [0, 15, 20, 20]):
            pool.submit(end.send_and_finish, bytes(megabytes * 10**6))
        seconds = list(pool.map(seconds_to_read, ends))
        print(seconds, flush=True)
        assert abs(seconds[0] - 30) <= 2 and abs(max(seconds[2:]) - 55) <= 2


def downloads_are_even_however_their_servers_write():
    def keep_writing(server, size):
        with suppress(OSError):
            while True:
                server.socket.sendall(bytes(size))

    for sizes in [[1_400, 10**7], [1_400, 100, 10**7, 65_536, 10**6]]:
        with ThreadPoolExecutor(10) as pool, \
                relay(f"{len(sizes)}", is_night=True, bulk_speed=SPEED):
            sessions = [pair("arviat", f"bulk library {10**9}", "library") for _ in sizes]
            for (classroom, server), size in zip(sessions, sizes):
                pool.submit(keep_writing, server, size)
                pool.submit(classroom.input.read)
            time.sleep(30)
            expect_even(carried("arviat"))


def the_most_transfers_that_a_school_can_have_are_even():
    with relay("most", is_night=True, bulk_speed=SPEED):
        with busy_sessions(f"bulk library {10**9}", "flood"):
            time.sleep(30)
            expect_even(carried("iqaluit"))


run([
    a_download_beside_a_two_way_transfer_ends_on_time,
    downloads_are_even_however_their_servers_write,
    the_most_transfers_that_a_school_can_have_are_even,
])
