#!/usr/bin/env python3
"""A client that never reads is dropped within 15 minutes, and its comparisons stop.
One that has closed its sending side, and only starts to read after ten minutes, loses nothing.

It takes about 14 minutes. Run it with the server's path in PROGRAM and a free port in PORT.
"""
import pathlib
import select
import socket
import sys
import time

sys.path.insert(0, str(pathlib.Path(__file__).resolve().parent.parent / "test"))
from support.client import Client
from support.samples import ENDLESS, morning
from support.server import becomes_idle, server

with server() as process:
    late, client = Client(), Client()
    for n in range(30):
        late.send("compare", str(n), **morning(period_minutes=30))
    late.socket.shutdown(socket.SHUT_WR)
    for n in range(64):
        client.send("compare", str(n), **ENDLESS)

    time.sleep(10 * 60)
    assert all(late.next_ending()["status"] == "settled" for _ in range(30))
    assert late.lines.read() == b""

    resets = select.poll()
    resets.register(client.socket, select.POLLERR)
    assert resets.poll(5 * 60 * 1000)
    assert becomes_idle(process)
