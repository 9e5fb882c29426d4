#!/usr/bin/env python3
"""The most lessons and courses that a school can book, and the largest extension."""
import os
from concurrent.futures import ThreadPoolExecutor

from helpers.harness import MEGABYTE, SCHOOLS, Client, ask_to_book, left, pair, relay, run
from helpers.steps import book_a_year, book_now, take_all, timetable_of


def a_school_can_use_all_its_sessions_with_all_its_bookings():
    with relay("many"), ThreadPoolExecutor(256) as pool:
        office = Client("iqaluit")
        replies = [ask_to_book(office, f"{i:032}", 1_000_000) for i in range(501)]
        assert replies == ["OK"] * 500 + ["ERR many"]

        def hold_lesson(ends):
            classroom, studio = ends
            classroom.send_and_finish(b"question")
            assert studio.input.read() == b"question"
            studio.send_and_finish(b"a" * 99_992)
            studio.close()
            assert classroom.input.read() == b"a" * 99_992
            classroom.close()

        lessons = [pair("iqaluit", f"lesson {i:032}", "teacher") for i in range(256)]
        assert take_all(lambda: Client("iqaluit").ask(f"CALL lesson {0:032}")) == []
        list(pool.map(hold_lesson, lessons))
        assert left("iqaluit", "spent") == 256 * 100_000
        assert left("iqaluit", "reserved") == 500 * 1_000_000 - 256 * 100_000


def a_lesson_can_be_extended_by_all_that_is_free_while_its_bytes_cross():
    with relay("extended"), ThreadPoolExecutor() as pool:
        book_now("arviat")
        classroom, studio = pair("arviat", "lesson math", "teacher")
        received = pool.submit(classroom.input.read)
        office, stream = Client("arviat"), os.urandom(MEGABYTE)
        for _ in range(10):
            sender = pool.submit(studio.socket.sendall, stream)
            assert office.ask("EXTEND math 60 0") == "OK"
            sender.result()

        share = left("arviat", "share")
        assert office.ask(f"EXTEND math 0 {10**15}") == "ERR funds"
        assert office.ask(f"EXTEND math 0 {share - 10**9}") == "OK"
        studio.send_and_finish(stream)
        assert received.result() == stream * 11

    with relay("extended"):
        assert timetable_of("teacher")[0][3] == "660"
        assert left("arviat", "reserved") == share - 11 * MEGABYTE


def a_year_of_courses_outlasts_a_crash_and_is_all_in_the_timetable():
    with relay("year"):
        counts = [book_a_year(school) for school in SCHOOLS]
        assert min(counts) >= 21 * 259
        forever = "0000-01-01 9999-12-31 mon,tue,wed,thu,fri 09:00 50"
        assert Client("arviat").ask(f"COURSE forever teacher {forever} 1") == "ERR far"

    with relay("year"):
        rows = timetable_of("teacher")
        assert len(rows) == sum(counts) and timetable_of("library") == []
        assert rows == sorted(rows, key=lambda row: (row[2], row[0], row[1]))

        office = Client("iqaluit")
        assert [office.ask(f"CANCEL {i:032}") for i in range(21)] == ["OK"] * 21
        assert timetable_of("teacher") == [row for row in rows if row[0] == "arviat"]


run([
    a_school_can_use_all_its_sessions_with_all_its_bookings,
    a_lesson_can_be_extended_by_all_that_is_free_while_its_bytes_cross,
    a_year_of_courses_outlasts_a_crash_and_is_all_in_the_timetable,
])
