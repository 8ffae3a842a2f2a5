#!/usr/bin/env python3
"""Ends comparisons while they're at work, which a simulated clock can't do."""
import collections
import socket
import time

from support.client import Client, count_periods
from support.samples import DETAILED, ENDLESS, QUICK, help_desk
from support.server import becomes_idle, server

with server() as process:
    # A quick comparison overtakes a long one, and only its own connection can cancel that.
    client, stranger = Client(), Client()
    client.send("compare", "long", **ENDLESS)
    client.wait_for_progress()
    client.send("compare", "quick", **QUICK)
    quick = client.next_ending()
    assert (quick["id"], quick["status"]) == ("quick", "settled"), quick
    client.send("compare", "long", **QUICK)
    assert client.next_ending()["code"] == "id_in_use"
    stranger.send("cancel", "long")
    assert stranger.receive()["code"] == "not_running"
    client.send("cancel", "long")
    canceled = client.next_ending()
    assert canceled["status"] == "canceled" and canceled["days"] > 0, canceled

    # A client that closes its sending side still gets its results.
    client.send("compare", "quick", **QUICK)
    client.socket.shutdown(socket.SHUT_WR)
    assert client.next_ending() == quick
    assert client.lines.read() == b""

    # A line that closes the connection leaves its comparisons their results so far.
    for line in [b"not a request", b"x" * (2 << 20)]:
        client = Client()
        client.send("compare", "long", **ENDLESS)
        client.wait_for_progress()
        client.socket.sendall(line + b"\n")
        last = client.next_ending()
        assert last.get("status") == "disconnected" and last["days"] > 0, last
        assert client.receive()["code"] == "bad_line"
        client.close()

    # A shutdown sends the results so far, whether or not the client can still send.
    clients = [Client(), Client()]
    for client in clients:
        client.send("compare", "long", **ENDLESS)
    clients[1].socket.shutdown(socket.SHUT_WR)
    for client in clients:
        client.wait_for_progress()
    process.terminate()
    for client in clients:
        last = client.next_ending()
        assert last.get("status") == "shutdown" and last["days"] > 0, last
        assert client.receive()["code"] == "shutdown"
    process.wait(timeout=10)

# However a comparison is ended, its one last result has its periods. The client adds them up.
with server() as process:
    for status, end in [
        ("canceled", lambda client: client.send("cancel", "long")),
        ("disconnected", lambda client: client.socket.sendall(b"not a request\n")),
        ("shutdown", lambda client: process.terminate()),
    ]:
        client = Client()
        client.send("compare", "long", **DETAILED)
        client.wait_for_progress()
        end(client)
        last = client.next_ending()
        assert last["status"] == status and last["days"] > 0 and count_periods(last) == 10_000
        client.socket.shutdown(socket.SHUT_WR)
        assert b'"result"' not in client.lines.read()
        client.close()
    process.wait(timeout=10)

# A comparison that runs out of memory says so, and its connection carries on.
with server(STET_MEMORY="16M"):
    client = Client()
    client.send("compare", "huge", **help_desk([170] * 1440, [1000]))
    assert client.next_ending()["status"] == "failed"
    client.send("compare", "quick", **QUICK)
    assert client.next_ending() == quick

# A full connection's comparisons each end once, when cancels and a shutdown race with their work.
with server() as process:
    client = Client()
    for n in range(64):
        client.send("compare", str(n), **ENDLESS)
    time.sleep(1)
    for n in range(0, 64, 2):
        client.send("cancel", str(n))
    client.send("ping", "all read")
    replies = []
    while (reply := client.receive())["type"] != "pong":
        replies.append(reply)
    process.terminate()
    while (reply := client.receive())["type"] == "result":
        replies.append(reply)
    assert reply["code"] == "shutdown" and client.lines.read() == b""
    client.close()
    process.wait(timeout=10)

    statuses = collections.defaultdict(list)
    for reply in replies:
        statuses[reply["id"]].append(reply["status"])
    for n in range(64):
        *progress, last = statuses[str(n)]
        assert set(progress) == {"running"}, (n, progress)
        assert last == ("shutdown" if n % 2 else "canceled"), (n, last)

# The work itself stops when its comparison is canceled, or its connection ends.
with server() as process:
    for leave in [
        lambda client: client.send("cancel", "long"),
        lambda client: client.socket.sendall(b"not a request\n"),
        lambda client: client.close(),
    ]:
        client = Client()
        client.send("compare", "long", **ENDLESS)
        client.wait_for_progress()
        leave(client)
        assert becomes_idle(process)
