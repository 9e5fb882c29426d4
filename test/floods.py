#!/usr/bin/env python3
"""Floods of commands and of requests for timetables, which hold up no lesson."""
import os
import statistics
import time
from concurrent.futures import ThreadPoolExecutor

from helpers.harness import REMOTES, SERVERS, Client, pair, relay, run
from helpers.steps import book_a_year, book_now, expect_to_hold_lesson, keep_waiting, take_all


def a_school_that_keeps_asking_leaves_the_processor_to_the_others():
    with relay("asking") as process:
        def seconds_used():
            with open(f"/proc/{process.pid}/stat") as file:
                return sum(map(int, file.read().split()[13:15])) / os.sysconf("SC_CLK_TCK")

        book_now("arviat")
        offices = [Client("iqaluit") for _ in range(50)]
        for office in offices:
            office.say("\n".join(["TRANSFERS"] * 1000))
        began, used = time.monotonic(), seconds_used()
        time.sleep(2)
        assert seconds_used() - used < 0.7 * (time.monotonic() - began)
        expect_to_hold_lesson("arviat")
        assert offices[0].line() == "OK 0"


def parties_that_keep_asking_for_timetables_hold_up_no_lesson():
    def ask_until(deadline, remote):
        answered = 0
        while time.monotonic() < deadline:
            client = Client(remote)
            client.say("LESSONS")
            answered += client.input.read() != b"ERR busy\n"
            client.close()
        return answered

    with relay("timetables", max_files=1024), ThreadPoolExecutor(8) as pool:
        book_a_year("iqaluit")
        book_now("arviat")
        deadline = time.monotonic() + 2
        askers = [pool.submit(ask_until, deadline, remote) for remote in REMOTES * 2]
        classroom, studio = pair("arviat", "lesson math", "teacher")
        delays = []
        while time.monotonic() < deadline:
            began = time.monotonic()
            studio.say("good morning")
            assert classroom.line() == "good morning"
            delays.append(time.monotonic() - began)
        assert statistics.median(delays) < 0.1
        assert 0 < sum(asker.result() for asker in askers) <= 2 * 40 + len(askers)


def timetables_that_are_never_read_shut_out_no_lesson():
    with relay("unread", max_files=400):
        book_a_year("iqaluit")
        book_now("arviat")
        held = take_all(lambda: pair("iqaluit", "browsing library", "library"))
        held += [keep_waiting(name, "ANSWER", 50) for name in SERVERS]
        for _ in range(400):
            held.append(Client("teacher"))
            held[-1].say("LESSONS")
            time.sleep(0.005)
        expect_to_hold_lesson("arviat")


run([
    a_school_that_keeps_asking_leaves_the_processor_to_the_others,
    parties_that_keep_asking_for_timetables_hold_up_no_lesson,
    timetables_that_are_never_read_shut_out_no_lesson,
])
