"""Pauses sessions, has their senders finish in the meantime, and checks what arrives afterward."""
import itertools
import os
import random
import socket
import struct
import time
from concurrent.futures import ThreadPoolExecutor
from dataclasses import dataclass

from helpers.harness import Client, book, left, pair, relay


@dataclass
class Stream:
    size: int
    is_upload: bool = False
    closes_at_once: bool = False  # or else the receiver shuts down, and the sender finishes
    call: str = "bulk library {size}"


# An upload and two downloads that are finished cleanly, and a small one whose sender just closes.
SAMPLE_TRANSFERS = [
    Stream(1_000_000, is_upload=True),
    Stream(300_000),
    Stream(2_000_000),
    Stream(20_000, closes_at_once=True),
]


def draw_streams(sizes):
    """Returns a stream of each size for each way of finishing, and each kind of call."""
    seed = int(os.environ.get("SEED", random.randrange(10**6)))
    print(f"SEED={seed}", flush=True)
    dice = random.Random(seed)
    calls = ["bulk library {size}", "bulk library 1", f"bulk library {10**12}", "browsing library"]
    return [
        Stream(dice.randrange(low, high, 4), dice.random() < 0.5, closes_at_once, call)
        for (low, high), closes_at_once, call in itertools.product(sizes, [False, True], calls)
    ]


def pause(school="arviat"):
    """Books all that the school has, which pauses it until the lesson is canceled."""
    book(Client(school), "all", left(school, "free"), hours_ahead=2, minutes=1)


def resume():
    assert Client("arviat").ask("CANCEL all") == "OK"


def reset(client):
    client.socket.setsockopt(socket.SOL_SOCKET, socket.SO_LINGER, struct.pack("ii", 1, 0))
    client.close()


def send(stream, sender, data, is_hasty):
    sender.socket.settimeout(None)
    sender.send_and_finish(data)
    if not stream.closes_at_once:
        assert sender.input.read() == b""
    if is_hasty and stream.size <= 20_000:
        # It's all with the relay, whose next keepalive probe would be answered with this.
        time.sleep(0.5)
        reset(sender)
        return
    if is_hasty:
        sender.socket.setsockopt(socket.IPPROTO_TCP, socket.TCP_USER_TIMEOUT, 8_000)
    sender.close()


def open_stream(stream):
    """Returns the sender and the receiver."""
    ends = pair("arviat", stream.call.format(size=stream.size), "library")
    sender, receiver = ends if stream.is_upload else reversed(ends)
    if not stream.closes_at_once:
        receiver.socket.shutdown(socket.SHUT_WR)
    return sender, receiver


def arrives(receiver, data):
    try:
        return receiver.input.read() == data
    except ConnectionResetError:
        return False


def expect_to_outlast_pause(streams, seconds, is_hasty):
    with ThreadPoolExecutor(2 * len(streams)) as pool, \
            relay(f"pause-{len(streams)}", is_night=True, bulk_speed=10**8, memory="16G"):
        pause()
        senders, receivers = zip(*map(open_stream, streams))
        contents = [os.urandom(stream.size) for stream in streams]
        sending = [pool.submit(send, *job, is_hasty) for job in zip(streams, senders, contents)]
        time.sleep(seconds)
        assert left("arviat", "spent") == 0

        resume()
        outcomes = pool.map(arrives, receivers, contents)
        lost = [stream for stream, has_arrived in zip(streams, outcomes) if not has_arrived]
        assert not lost, f"{len(lost)} of {len(streams)} were lost: {lost}"
        assert left("arviat", "spent") == sum(stream.size for stream in streams) // 4
        for job in sending:
            job.result()
