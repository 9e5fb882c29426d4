"""Starts the built relay and talks to it, for the scripts in test/ and slow/."""
import json
import os
import resource
import select
import socket
import subprocess
import time
from contextlib import contextmanager
from datetime import datetime, timedelta, timezone

PORT = int(os.environ["PORT"])
SCHOOLS = ["iqaluit", "arviat"]
SERVERS = ["library", "videos", "updates"]
REMOTES = ["teacher"] + SERVERS
MEGABYTE = 1 << 20

# In this zone it's about noon, so neither the rate nor the month changes while the test runs.
OFFSET = 12 - datetime.now(timezone.utc).hour
ZONE = f"Etc/GMT{-OFFSET:+d}"


def token_of(party):
    return f"{party}-0123456789abcdef"


@contextmanager
def relay(data, is_night=False, max_files=None, bulk_speed=MEGABYTE, memory=None):
    hours = (10, 15) if is_night else (22, 6)
    with open("plan.json", "w") as file:
        json.dump({
            "cap_bytes": 10**15,
            "time_zone": ZONE,
            "night": {"from_hour": hours[0], "until_hour": hours[1], "percent": 25},
            "bulk_bytes_per_second": bulk_speed,
            "slow_bytes_per_second": 32_000,
            "schools": {"iqaluit": 1, "arviat": 1},
            "remotes": REMOTES,
        }, file)

    def limit_files():
        resource.setrlimit(resource.RLIMIT_NOFILE, (max_files, max_files))

    tokens = ",".join(f"{party}:{token_of(party)}" for party in SCHOOLS + REMOTES)
    limits = {"STET_MEMORY": memory} if memory else {}
    process = subprocess.Popen(
        [os.environ["PROGRAM"], "--listen", f"127.0.0.1:{PORT}", "--plan", "plan.json",
         "--data", data],
        env={**os.environ, "TOKENS": tokens, **limits}, stdout=subprocess.PIPE,
        preexec_fn=limit_files if max_files else None)
    try:
        assert process.stdout.readline().startswith(b"listening on")
        yield process
    finally:
        process.kill()
        process.wait()


class Busy(Exception):
    pass


class Client:
    def __init__(self, party):
        self.socket = socket.create_connection(("127.0.0.1", PORT), timeout=60)
        self.input = self.socket.makefile("rb")
        assert self.ask(f"HELLO {token_of(party)}").startswith("OK")

    def say(self, line):
        self.socket.sendall(f"{line}\n".encode())

    def line(self):
        line = self.input.readline().decode().strip()
        if line == "ERR busy":
            raise Busy
        return line

    def ask(self, line):
        self.say(line)
        return self.line()

    def is_waiting(self):
        poll = select.poll()
        poll.register(self.socket, select.POLLIN)
        return not poll.poll(0)

    def send_and_finish(self, data):
        self.socket.sendall(data)
        self.socket.shutdown(socket.SHUT_WR)

    def close(self):
        self.input.close()
        self.socket.close()


def pair(school, call, remote):
    classroom, far_end = Client(school), Client(remote)
    classroom.say(f"CALL {call}")
    far_end.say("ANSWER")
    try:
        greeting = classroom.line()
    except Busy:
        far_end.send_and_finish(b"")  # so that it doesn't get the next call
        assert far_end.input.read() == b""
        raise
    assert greeting.startswith("OK") and far_end.line() == greeting
    return classroom, far_end


def left(school, field):
    fields = dict(word.split("=") for word in Client(school).ask("LEFT").split()[1:])
    return int(fields[field])


def ask_to_book(office, name, size, teacher="teacher", hours_ahead=0, minutes=60):
    """Returns the reply."""
    start = datetime.now(timezone.utc) + timedelta(hours=hours_ahead)
    return office.ask(f"BOOK {name} {teacher} {start:%Y-%m-%dT%H:%M:%SZ} {minutes} {size}")


def book(office, name, size, **details):
    reply = ask_to_book(office, name, size, **details)
    assert reply == "OK", reply


def expect_reset(client):
    try:
        client.input.read()
    except ConnectionResetError:
        return
    raise AssertionError("a stream that was cut short ended as if it were whole")


def run(tests):
    for test in tests:
        began = time.monotonic()
        test()
        print(f"{test.__name__}: {time.monotonic() - began:.1f} s", flush=True)
