#!/usr/bin/env python3
"""Runs the built relay on real sockets, for what a simulation can't show: half-closed
connections, resets, the largest sizes and many sessions at once."""
import hashlib
import itertools
import os
import re
import socket
import statistics
import time
from concurrent.futures import ThreadPoolExecutor
from datetime import datetime, timedelta, timezone

from helpers.harness import MEGABYTE, REMOTES, SCHOOLS, SERVERS, Busy, Client
from helpers.harness import ask_to_book, book, expect_reset, left, pair, relay, run


def take_all(take_one):
    """Returns what was taken before the relay said that it's busy."""
    taken = []
    try:
        while True:
            taken.append(take_one())
    except Busy:
        return taken


def keep_waiting(party, line, count):
    """Sends the line on that many connections, and returns those that weren't refused."""
    clients = []
    for _ in range(count):
        clients.append(Client(party))
        clients[-1].say(line)

    # One that waits is told nothing, but a command rests first, so any refusals come before this.
    left("arviat", "spent")
    kept = []
    for client in clients:
        if client.is_waiting():
            kept.append(client)
        else:
            assert client.input.read() == b"ERR busy\n"
    return kept


def book_now(school):
    book(Client(school), "math", 10**9)


def expect_to_hold_lesson(school):
    classroom, studio = pair(school, "lesson math", "teacher")
    studio.say("good morning")
    assert classroom.line() == "good morning"


def book_a_year(school):
    """Books as many daily courses as fit in every month, and returns how many meetings they have."""
    office = Client(school)
    first = (datetime.now(timezone.utc) + timedelta(days=2)).date()
    when = f"{first} {first + timedelta(days=362)} mon,tue,wed,thu,fri 09:00 50"
    replies = [office.ask(f"COURSE {i:032} teacher {when} 1000") for i in range(22)]
    assert replies.pop().startswith("ERR many ")
    return sum(int(reply.removeprefix("OK ")) for reply in replies)


def timetable_of(remote):
    client = Client(remote)
    rows = [client.line() for _ in range(int(client.ask("LESSONS").removeprefix("OK ")))]
    assert client.input.read() == b""
    client.close()
    return [row.split() for row in rows]


def large_streams_cross_whole_and_are_charged_exactly():
    with relay("large"), ThreadPoolExecutor() as pool:
        ends = pair("iqaluit", "browsing library", "library")
        streams = [os.urandom(32 * MEGABYTE) for _ in ends]
        senders = [pool.submit(end.send_and_finish, data) for end, data in zip(ends, streams)]
        received = pool.map(lambda end: hashlib.sha256(end.input.read()).digest(), reversed(ends))
        assert list(received) == [hashlib.sha256(data).digest() for data in streams]
        for sender in senders:
            sender.result()
        assert left("iqaluit", "spent") == 64 * MEGABYTE


def a_school_can_use_all_its_sessions_with_all_its_bookings():
    with relay("many"), ThreadPoolExecutor(256) as pool:
        office = Client("iqaluit")
        replies = [ask_to_book(office, f"{i:032}", 1_000_000) for i in range(501)]
        assert replies == ["OK"] * 500 + ["ERR many"]

        def hold_lesson(ends):
            classroom, studio = ends
            classroom.send_and_finish(b"question")
            assert studio.input.read() == b"question"
            studio.send_and_finish(b"a" * 99_992)
            studio.close()
            assert classroom.input.read() == b"a" * 99_992
            classroom.close()

        lessons = [pair("iqaluit", f"lesson {i:032}", "teacher") for i in range(256)]
        assert take_all(lambda: Client("iqaluit").ask(f"CALL lesson {0:032}")) == []
        list(pool.map(hold_lesson, lessons))
        assert left("iqaluit", "spent") == 256 * 100_000
        assert left("iqaluit", "reserved") == 500 * 1_000_000 - 256 * 100_000


def a_lesson_can_be_extended_by_all_that_is_free_while_its_bytes_cross():
    with relay("extended"), ThreadPoolExecutor() as pool:
        book_now("arviat")
        classroom, studio = pair("arviat", "lesson math", "teacher")
        received = pool.submit(classroom.input.read)
        office, stream = Client("arviat"), os.urandom(MEGABYTE)
        for _ in range(10):
            sender = pool.submit(studio.socket.sendall, stream)
            assert office.ask("EXTEND math 60 0") == "OK"
            sender.result()

        share = left("arviat", "share")
        assert office.ask(f"EXTEND math 0 {10**15}") == "ERR funds"
        assert office.ask(f"EXTEND math 0 {share - 10**9}") == "OK"
        studio.send_and_finish(stream)
        assert received.result() == stream * 11

    with relay("extended"):
        assert timetable_of("teacher")[0][3] == "660"
        assert left("arviat", "reserved") == share - 11 * MEGABYTE


def a_school_that_fills_a_small_machine_shuts_out_no_other():
    ways = {
        "lesson": lambda: pair("iqaluit", "lesson math", "teacher"),
        "browsing": lambda: pair("iqaluit", "browsing library", "library"),
        "bulk": lambda: pair("iqaluit", "bulk library 99", "library"),
        "commands": lambda: Client("iqaluit"),
    }
    for size in range(1, len(ways) + 1):
        for kinds in itertools.combinations(ways, size):
            with relay("-".join(kinds), max_files=400):
                for school in ["iqaluit", "arviat"]:
                    book_now(school)
                held = [take_all(ways[kind]) for kind in kinds]

                # It gets far more than an even part of the 125 sessions that would fit.
                assert len(held[0]) >= 40, kinds
                expect_to_hold_lesson("arviat")
                pair("arviat", "browsing library", "library")
                pair("arviat", "bulk library 99", "library")
                if "lesson" not in kinds and "commands" not in kinds:
                    expect_to_hold_lesson("iqaluit")


def waiting_content_servers_shut_out_no_lesson():
    for sessions, counts in [(0, [250, 250, 204]), (0, [250, 250, 250]), (100, [256, 248])]:
        with relay(f"servers-{sum(counts)}", max_files=1024):
            book_now("arviat")
            held = [pair("iqaluit", "browsing library", "library") for _ in range(sessions)]
            held += [keep_waiting(name, "ANSWER", count) for name, count in zip(SERVERS, counts)]

            classroom = Client("arviat")
            assert classroom.ask("LEFT").startswith("OK")
            classroom.say("CALL lesson math")
            studio = Client("teacher")
            greeting = studio.ask("ANSWER")
            assert re.fullmatch(r"OK \d+ arviat teacher lesson math", greeting)
            assert classroom.line() == greeting


def a_teacher_can_dial_first_on_a_crowded_machine():
    with relay("crowded", max_files=1024):
        book_now("arviat")
        sessions = take_all(lambda: pair("iqaluit", "browsing library", "library"))
        held = [keep_waiting(name, "ANSWER", 256) for name in SERVERS]
        assert [len(answers) for answers in held] == [73, 5, 5]

        [studio] = keep_waiting("teacher", "ANSWER arviat math", 1)
        caller = Client("arviat")
        greeting = caller.ask("CALL lesson math")
        assert re.fullmatch(r"OK \d+ arviat teacher lesson math", greeting)
        assert studio.line() == greeting
        for classroom, server in sessions:
            server.say("a page")
            assert classroom.line() == "a page"


def a_modest_machine_has_room_for_256_answers_from_one_party():
    with relay("modest", max_files=4096):
        assert len(keep_waiting("library", "ANSWER", 257)) == 256


def whatever_the_others_hold_everyone_can_use_all_their_own_at_once():
    def take_all_as(party):
        if party in REMOTES:
            return keep_waiting(party, "ANSWER", 257)
        return take_all(lambda: pair(party, "browsing teacher", "teacher"))

    mixes = [SERVERS[:1], SERVERS, SCHOOLS + SERVERS, SERVERS + SCHOOLS, ["videos", "iqaluit"]]
    for (max_files, own, answers), greedy in itertools.product([(400, 5, 1), (1024, 16, 5)], mixes):
        with relay(f"{max_files}-{'-'.join(greedy)}", max_files=max_files):
            for school in SCHOOLS:
                book_now(school)
            held = {party: take_all_as(party) for party in greedy}

            sessions = []
            for school in SCHOOLS:
                calls = ["lesson math", "bulk teacher 99"]
                if school in greedy:
                    assert len(held[school]) >= own
                else:
                    calls.append("browsing teacher")
                sessions += [pair(school, call, "teacher") for call in calls * own]
            for remote in REMOTES:
                if remote not in greedy:
                    held[remote] = take_all_as(remote)
            offices = [Client(school) for school in SCHOOLS * own]
            assert offices[-1].ask("LEFT").startswith("OK")

            for remote in REMOTES:
                assert len(held[remote]) >= answers
                assert all(answer.is_waiting() for answer in held[remote])


def a_school_that_keeps_asking_leaves_the_processor_to_the_others():
    with relay("asking") as process:
        def seconds_used():
            with open(f"/proc/{process.pid}/stat") as file:
                return sum(map(int, file.read().split()[13:15])) / os.sysconf("SC_CLK_TCK")

        book_now("arviat")
        offices = [Client("iqaluit") for _ in range(50)]
        for office in offices:
            office.say("\n".join(["TRANSFERS"] * 1000))
        began, used = time.monotonic(), seconds_used()
        time.sleep(2)
        assert seconds_used() - used < 0.7 * (time.monotonic() - began)
        expect_to_hold_lesson("arviat")
        assert offices[0].line() == "OK 0"


def a_year_of_courses_outlasts_a_crash_and_is_all_in_the_timetable():
    with relay("year"):
        counts = [book_a_year(school) for school in SCHOOLS]
        assert min(counts) >= 21 * 259
        forever = "0000-01-01 9999-12-31 mon,tue,wed,thu,fri 09:00 50"
        assert Client("arviat").ask(f"COURSE forever teacher {forever} 1") == "ERR far"

    with relay("year"):
        rows = timetable_of("teacher")
        assert len(rows) == sum(counts) and timetable_of("library") == []
        assert rows == sorted(rows, key=lambda row: (row[2], row[0], row[1]))

        office = Client("iqaluit")
        assert [office.ask(f"CANCEL {i:032}") for i in range(21)] == ["OK"] * 21
        assert timetable_of("teacher") == [row for row in rows if row[0] == "arviat"]


def parties_that_keep_asking_for_timetables_hold_up_no_lesson():
    def ask_until(deadline, remote):
        answered = 0
        while time.monotonic() < deadline:
            client = Client(remote)
            client.say("LESSONS")
            answered += client.input.read() != b"ERR busy\n"
            client.close()
        return answered

    with relay("timetables", max_files=1024), ThreadPoolExecutor(8) as pool:
        book_a_year("iqaluit")
        book_now("arviat")
        deadline = time.monotonic() + 2
        askers = [pool.submit(ask_until, deadline, remote) for remote in REMOTES * 2]
        classroom, studio = pair("arviat", "lesson math", "teacher")
        delays = []
        while time.monotonic() < deadline:
            began = time.monotonic()
            studio.say("good morning")
            assert classroom.line() == "good morning"
            delays.append(time.monotonic() - began)
        assert statistics.median(delays) < 0.1
        assert 0 < sum(asker.result() for asker in askers) <= 2 * 40 + len(askers)


def timetables_that_are_never_read_shut_out_no_lesson():
    with relay("unread", max_files=400):
        book_a_year("iqaluit")
        book_now("arviat")
        held = take_all(lambda: pair("iqaluit", "browsing library", "library"))
        held += [keep_waiting(name, "ANSWER", 50) for name in SERVERS]
        for _ in range(400):
            held.append(Client("teacher"))
            held[-1].say("LESSONS")
            time.sleep(0.005)
        expect_to_hold_lesson("arviat")


def bulk_is_paced_and_cheaper_at_night():
    with relay("night", is_night=True), ThreadPoolExecutor() as pool:
        classroom, server = pair("arviat", f"bulk library {2 * MEGABYTE}", "library")
        office = Client("arviat")
        asked = datetime.now(timezone.utc)
        assert office.ask("TRANSFERS") == "OK 1"
        ends = datetime.fromisoformat(office.line().split()[-1])
        assert asked + timedelta(seconds=1.99) <= ends
        assert ends <= datetime.now(timezone.utc) + timedelta(seconds=3)

        started = time.monotonic()
        pool.submit(server.send_and_finish, bytes(2 * MEGABYTE))
        assert len(classroom.input.read()) == 2 * MEGABYTE
        assert time.monotonic() - started >= 1.9
        assert left("arviat", "spent") == 2 * MEGABYTE // 4


def a_session_that_is_cut_short_is_reset():
    for stop in ["kill", "terminate"]:
        with relay("cut") as process:
            classroom, server = pair("arviat", "browsing library", "library")
            server.say("the first half")
            assert classroom.line() == "the first half"
            getattr(process, stop)()
            expect_reset(classroom)
            assert process.wait(10) == (0 if stop == "terminate" else -9)

    with relay("cut"):
        assert left("arviat", "spent") == 2 * len("the first half\n")

        # Closing with unread input resets the server's connection, while its transfer is paused.
        classroom, server = Client("arviat"), Client("library")
        server.say("ANSWER\npaused until night")
        assert classroom.ask("CALL bulk library 99").startswith("OK")
        server.socket.recv(1, socket.MSG_PEEK)
        server.close()
        expect_reset(classroom)
        assert Client("arviat").ask("TRANSFERS") == "OK 0"


run([
    large_streams_cross_whole_and_are_charged_exactly,
    a_school_can_use_all_its_sessions_with_all_its_bookings,
    a_lesson_can_be_extended_by_all_that_is_free_while_its_bytes_cross,
    a_school_that_fills_a_small_machine_shuts_out_no_other,
    waiting_content_servers_shut_out_no_lesson,
    a_teacher_can_dial_first_on_a_crowded_machine,
    a_modest_machine_has_room_for_256_answers_from_one_party,
    whatever_the_others_hold_everyone_can_use_all_their_own_at_once,
    a_school_that_keeps_asking_leaves_the_processor_to_the_others,
    a_year_of_courses_outlasts_a_crash_and_is_all_in_the_timetable,
    parties_that_keep_asking_for_timetables_hold_up_no_lesson,
    timetables_that_are_never_read_shut_out_no_lesson,
    bulk_is_paced_and_cheaper_at_night,
    a_session_that_is_cut_short_is_reset,
])
