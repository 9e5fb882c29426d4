#!/usr/bin/env python3
"""Schools and remote parties that take all the connections they can, and shut out nobody."""
import itertools
import re

from helpers.harness import REMOTES, SCHOOLS, SERVERS, Client, pair, relay, run
from helpers.steps import book_now, expect_to_hold_lesson, keep_waiting, take_all


def a_school_that_fills_a_small_machine_shuts_out_no_other():
    ways = {
        "lesson": lambda: pair("iqaluit", "lesson math", "teacher"),
        "browsing": lambda: pair("iqaluit", "browsing library", "library"),
        "bulk": lambda: pair("iqaluit", "bulk library 99", "library"),
        "commands": lambda: Client("iqaluit"),
    }
    for size in range(1, len(ways) + 1):
        for kinds in itertools.combinations(ways, size):
            with relay("-".join(kinds), max_files=400):
                for school in ["iqaluit", "arviat"]:
                    book_now(school)
                held = [take_all(ways[kind]) for kind in kinds]

                # It gets far more than an even part of the 125 sessions that would fit.
                assert len(held[0]) >= 40, kinds
                expect_to_hold_lesson("arviat")
                pair("arviat", "browsing library", "library")
                pair("arviat", "bulk library 99", "library")
                if "lesson" not in kinds and "commands" not in kinds:
                    expect_to_hold_lesson("iqaluit")


def waiting_content_servers_shut_out_no_lesson():
    for sessions, counts in [(0, [250, 250, 204]), (0, [250, 250, 250]), (100, [256, 248])]:
        with relay(f"servers-{sum(counts)}", max_files=1024):
            book_now("arviat")
            held = [pair("iqaluit", "browsing library", "library") for _ in range(sessions)]
            held += [keep_waiting(name, "ANSWER", count) for name, count in zip(SERVERS, counts)]

            classroom = Client("arviat")
            assert classroom.ask("LEFT").startswith("OK")
            classroom.say("CALL lesson math")
            studio = Client("teacher")
            greeting = studio.ask("ANSWER")
            assert re.fullmatch(r"OK \d+ arviat teacher lesson math", greeting)
            assert classroom.line() == greeting


def a_teacher_can_dial_first_on_a_crowded_machine():
    with relay("crowded", max_files=1024):
        book_now("arviat")
        sessions = take_all(lambda: pair("iqaluit", "browsing library", "library"))
        held = [keep_waiting(name, "ANSWER", 256) for name in SERVERS]
        assert [len(answers) for answers in held] == [73, 5, 5]

        [studio] = keep_waiting("teacher", "ANSWER arviat math", 1)
        caller = Client("arviat")
        greeting = caller.ask("CALL lesson math")
        assert re.fullmatch(r"OK \d+ arviat teacher lesson math", greeting)
        assert studio.line() == greeting
        for classroom, server in sessions:
            server.say("a page")
            assert classroom.line() == "a page"


def a_modest_machine_has_room_for_256_answers_from_one_party():
    with relay("modest", max_files=4096):
        assert len(keep_waiting("library", "ANSWER", 257)) == 256


def whatever_the_others_hold_everyone_can_use_all_their_own_at_once():
    def take_all_as(party):
        if party in REMOTES:
            return keep_waiting(party, "ANSWER", 257)
        return take_all(lambda: pair(party, "browsing teacher", "teacher"))

    mixes = [SERVERS[:1], SERVERS, SCHOOLS + SERVERS, SERVERS + SCHOOLS, ["videos", "iqaluit"]]
    for (max_files, own, answers), greedy in itertools.product([(400, 5, 1), (1024, 16, 5)], mixes):
        with relay(f"{max_files}-{'-'.join(greedy)}", max_files=max_files):
            for school in SCHOOLS:
                book_now(school)
            held = {party: take_all_as(party) for party in greedy}

            sessions = []
            for school in SCHOOLS:
                calls = ["lesson math", "bulk teacher 99"]
                if school in greedy:
                    assert len(held[school]) >= own
                else:
                    calls.append("browsing teacher")
                sessions += [pair(school, call, "teacher") for call in calls * own]
            for remote in REMOTES:
                if remote not in greedy:
                    held[remote] = take_all_as(remote)
            offices = [Client(school) for school in SCHOOLS * own]
            assert offices[-1].ask("LEFT").startswith("OK")

            for remote in REMOTES:
                assert len(held[remote]) >= answers
                assert all(answer.is_waiting() for answer in held[remote])


run([
    a_school_that_fills_a_small_machine_shuts_out_no_other,
    waiting_content_servers_shut_out_no_lesson,
    a_teacher_can_dial_first_on_a_crowded_machine,
    a_modest_machine_has_room_for_256_answers_from_one_party,
    whatever_the_others_hold_everyone_can_use_all_their_own_at_once,
])
