#!/usr/bin/env python3
"""A shutdown sends a client its results so far and says goodbye, whatever that client is sending."""
import contextlib
import threading
import time

from support.client import Client, encode
from support.samples import ENDLESS
from support.server import server


def send_pings(client):
    pings = encode("ping", "p" * 128) * 100_000
    while True:
        client.socket.sendall(pings)


def send_comparisons(client):
    line = encode("compare", "next", **ENDLESS)
    while True:
        client.socket.sendall(line * 100)


def stall_in_a_line(client):
    client.socket.sendall(b'{"type":')


def trickle_a_line(client):
    while True:
        client.socket.sendall(b" ")
        time.sleep(0.01)


def until_closed(talk, client):
    with contextlib.suppress(OSError):
        talk(client)


for talk in [send_pings, send_comparisons, stall_in_a_line, trickle_a_line]:
    with server() as process:
        client = Client()
        client.send("compare", "long", **ENDLESS)
        client.wait_for_progress()
        threading.Thread(target=until_closed, args=(talk, client), daemon=True).start()
        threading.Timer(0.3, process.terminate).start()

        start, statuses = time.monotonic(), []
        while "id" in (reply := client.receive()):
            if reply["id"] == "long" and reply["status"] != "running":
                statuses.append(reply["status"])
        assert (statuses, reply["code"]) == (["shutdown"], "shutdown"), (talk, statuses, reply)

        # The server cuts off what's left 3.4 s after SIGTERM, so results that come then are luck.
        assert time.monotonic() - start < 3.5, talk
        client.close()
        process.wait(timeout=10)

# A client that has stopped reading doesn't hold up a shutdown.
with server() as process:
    client = Client()
    for n in range(64):
        client.send("compare", str(n), **ENDLESS)
    time.sleep(3)
    process.terminate()
    process.wait(timeout=4.5)
