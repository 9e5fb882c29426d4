"""Steps that several scripts take: filling the relay, booking, and holding a lesson."""
from datetime import datetime, timedelta, timezone

from helpers.harness import Busy, Client, book, left, pair


def take_all(take_one):
    """Returns what was taken before the relay said that it's busy."""
    taken = []
    try:
        while True:
            taken.append(take_one())
    except Busy:
        return taken


def keep_waiting(party, line, count):
    """Sends the line on that many connections, and returns those that weren't refused."""
    clients = []
    for _ in range(count):
        clients.append(Client(party))
        clients[-1].say(line)

    # One that waits is told nothing, but a command rests first, so any refusals come before this.
    left("arviat", "spent")
    kept = []
    for client in clients:
        if client.is_waiting():
            kept.append(client)
        else:
            assert client.input.read() == b"ERR busy\n"
    return kept


def book_now(school):
    book(Client(school), "math", 10**9)


def expect_to_hold_lesson(school):
    classroom, studio = pair(school, "lesson math", "teacher")
    studio.say("good morning")
    assert classroom.line() == "good morning"


def book_a_year(school):
    """Books as many daily courses as fit in every month, and returns the number of meetings."""
    office = Client(school)
    first = (datetime.now(timezone.utc) + timedelta(days=2)).date()
    when = f"{first} {first + timedelta(days=362)} mon,tue,wed,thu,fri 09:00 50"
    replies = [office.ask(f"COURSE {i:032} teacher {when} 1000") for i in range(22)]
    assert replies.pop().startswith("ERR many ")
    return sum(int(reply.removeprefix("OK ")) for reply in replies)


def timetable_of(remote):
    client = Client(remote)
    rows = [client.line() for _ in range(int(client.ask("LESSONS").removeprefix("OK ")))]
    assert client.input.read() == b""
    client.close()
    return [row.split() for row in rows]
