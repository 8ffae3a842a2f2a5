#!/usr/bin/env python3
"""A client that has waited in silence for over a minute can still send its next request.
One that stalls partway through a line is dropped, with its results so far.

It takes about three minutes. Run it with the server's path in PROGRAM and a free port in PORT.
"""
import pathlib
import sys
import time

sys.path.insert(0, str(pathlib.Path(__file__).resolve().parent.parent / "test"))
from support.client import Client
from support.samples import ENDLESS, help_desk
from support.server import server

# Its target takes tens of thousands of busy days to clear.
LONG = help_desk([170] * 1440, [2000], share=0.9998, max_days=100_000)


def seconds_to_run(client, days):
    start = time.monotonic()
    for n in range(64):
        client.send("compare", str(n), **{**ENDLESS, "max_days": days})
    for _ in range(64):
        assert client.next_ending().get("status") == "out_of_days"
    return time.monotonic() - start


with server():
    client = Client()
    days_per_second = 500 / seconds_to_run(client, 500)
    assert seconds_to_run(client, int(90 * days_per_second)) > 60
    time.sleep(2)
    client.send("ping", "next")
    assert client.receive() == {"type": "pong", "id": "next"}

    stalled = Client()
    for n in range(8):
        stalled.send("compare", str(n), **LONG)
    stalled.socket.sendall(b"{")
    for _ in range(8):
        assert stalled.next_ending().get("status") == "disconnected"
    assert stalled.receive()["code"] == "idle"
