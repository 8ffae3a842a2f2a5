#!/usr/bin/env python3
"""Clients that read nothing for many minutes.

It takes about 14 minutes. Run it with the server's path in PROGRAM and a free port in PORT.
"""
import pathlib
import select
import socket
import sys
import time
import unittest

sys.path.insert(0, str(pathlib.Path(__file__).resolve().parent.parent / "test"))
from support.client import Client
from support.samples import ENDLESS, morning
from support.server import becomes_idle, server


class StoppedReaders(unittest.TestCase):
    def test_the_server_waits_for_over_10_minutes_and_under_15(self):
        with server() as process:
            late, stopped = Client(), Client()
            late.start_numbered(30, morning(period_minutes=30))
            late.socket.shutdown(socket.SHUT_WR)
            stopped.start_numbered(64, ENDLESS)
            time.sleep(10 * 60)

            with self.subTest("a client that starts to read after ten minutes loses nothing"):
                late.expect_numbered(30, "settled")
                assert late.lines.read() == b""

            with self.subTest("a client that never reads is dropped, and its comparisons stop"):
                resets = select.poll()
                resets.register(stopped.socket, select.POLLERR)
                assert resets.poll(5 * 60 * 1000)
                assert becomes_idle(process)


unittest.main(warnings="ignore")
