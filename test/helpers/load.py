"""Times a lesson beside one school's 256 busy sessions."""
import functools
import itertools
import multiprocessing
import select
import shutil
import socket
import threading
import time
from contextlib import contextmanager, suppress

from helpers.harness import MEGABYTE, Client, book, left, pair, relay

folders = (f"load-{i}" for i in itertools.count())


@functools.cache
def data_with_bookings(count):
    """Returns a folder to copy, since a school can book only 40 lessons a second."""
    folder = next(folders)
    with relay(folder):
        office = Client("iqaluit")
        for i in range(count):
            book(office, f"{i:032}", 1, teacher="library", hours_ahead=2)
    return folder


def use_up_allowance():
    """Leaves Iqaluit 20 MB a day, and spends today's."""
    spare = left("iqaluit", "free") - 20 * MEGABYTE * (left("iqaluit", "later_days") + 1)
    office = Client("iqaluit")
    classroom, server = pair("iqaluit", "browsing library", "library")
    size = 20 * MEGABYTE
    threading.Thread(target=server.send_and_finish, args=[bytes(size)]).start()
    assert len(classroom.input.read()) == size
    classroom.close()
    book(office, "spare", spare, teacher="library", hours_ahead=2)
    assert left("iqaluit", "today") == 0


def keep_busy(sessions, habit):
    """Reads everything. Either each end chatters, or the library sends as fast as it can."""
    poll, sockets = select.epoll(), {}
    for classroom, server in sessions:
        for end in [classroom, server]:
            end.socket.setblocking(False)
            sockets[end.socket.fileno()] = end.socket
            floods = habit == "flood" and end is server
            poll.register(end.socket, select.EPOLLIN | (select.EPOLLOUT if floods else 0))

    due, piece = time.monotonic(), bytes(65_536)
    while True:
        if habit == "chatter" and time.monotonic() >= due:
            due += 0.2
            for end in sockets.values():
                end.send(b"0123456789")
        for number, events in poll.poll(0.01):
            with suppress(BlockingIOError):
                if events & select.EPOLLIN:
                    assert sockets[number].recv(MEGABYTE)
                if events & select.EPOLLOUT:
                    sockets[number].send(piece)


@contextmanager
def busy_sessions(call, habit):
    count = 255 if call.startswith("lesson") else 256  # The lesson that's timed may need a call.
    sessions = [pair("iqaluit", call, "library") for _ in range(count)]
    process = multiprocessing.get_context("fork").Process(target=keep_busy, args=[sessions, habit])
    process.start()
    try:
        yield
        assert process.is_alive()
    finally:
        process.kill()
        process.join()


def delays(classroom, studio, seconds):
    found, deadline = [], time.monotonic() + seconds
    while time.monotonic() < deadline:
        began = time.monotonic()
        studio.socket.sendall(bytes(1_200))
        assert len(classroom.input.read(1_200)) == 1_200
        found.append(time.monotonic() - began)
        time.sleep(0.02)
    return found


def speed(classroom, studio, seconds):
    """Keeps a quarter of a megabyte on its way, and returns how many bytes a second arrive."""
    piece, count, began = bytes(65_536), 0, time.monotonic()
    studio.socket.sendall(piece * 3)
    while time.monotonic() < began + seconds:
        studio.socket.sendall(piece)
        count += len(classroom.input.read(len(piece)))
    result = count / (time.monotonic() - began)
    assert len(classroom.input.read(3 * len(piece))) == 3 * len(piece)
    return result


def open_lesson(school):
    book(Client(school), "math", 10**11)
    classroom, studio = pair(school, "lesson math", "teacher")
    studio.socket.setsockopt(socket.IPPROTO_TCP, socket.TCP_NODELAY, 1)
    return classroom, studio


@functools.cache
def speed_to_keep():
    """It's 2 MB a second, or less on a machine where a lesson can't reach 80 by itself."""
    with relay(next(folders)):
        return min(2e6, speed(*open_lesson("arviat"), 1) / 40)


def time_lesson(school, bookings, habit, is_slowed, seconds, call="browsing library"):
    """Returns the lesson's speed and its delays, beside Iqaluit's sessions."""
    with relay(shutil.copytree(data_with_bookings(bookings), next(folders))):
        classroom, studio = open_lesson(school)
        if is_slowed:
            use_up_allowance()
        with busy_sessions(call, habit):
            waits = delays(classroom, studio, seconds)
            kept = speed(classroom, studio, seconds)

    print(f"{school}'s lesson, {bookings} bookings, {call.split()[0]}, {habit}, {is_slowed=}:",
          f"{kept / 1e6:.1f} MB a second, and {max(waits) * 1e3:.0f} ms at worst", flush=True)
    return kept, waits
