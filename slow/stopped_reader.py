#!/usr/bin/env python3
"""A client that never reads is dropped within 15 minutes, and its comparisons stop.

It takes about 14 minutes. Run it with the server's path in PROGRAM and a free port in PORT.
"""
import pathlib
import select
import sys

sys.path.insert(0, str(pathlib.Path(__file__).resolve().parent.parent / "test"))
from support.harness import ENDLESS, Client, becomes_idle, server

with server() as process:
    client = Client()
    for n in range(64):
        client.send("compare", str(n), **ENDLESS)

    resets = select.poll()
    resets.register(client.socket, select.POLLERR)
    assert resets.poll(15 * 60 * 1000)
    assert becomes_idle(process)
