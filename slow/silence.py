#!/usr/bin/env python3
"""Clients that are silent for over a minute while their comparisons run.

It takes about three minutes. Run it with the server's path in PROGRAM and a free port in PORT.
"""
import pathlib
import sys
import time
import unittest

sys.path.insert(0, str(pathlib.Path(__file__).resolve().parent.parent / "test"))
from support.client import Client
from support.samples import ENDLESS, help_desk
from support.server import server

# Its target takes tens of thousands of busy days to clear.
LONG = help_desk([170] * 1440, [2000], share=0.9998, max_days=100_000)


def seconds_to_run(client, days):
    start = time.monotonic()
    client.start_numbered(64, {**ENDLESS, "max_days": days})
    client.expect_numbered(64, "out_of_days")
    return time.monotonic() - start


class Silence(unittest.TestCase):
    def test_a_client_that_has_waited_for_its_results_can_still_send_a_request(self):
        with server():
            client = Client()
            days_per_second = 500 / seconds_to_run(client, 500)
            assert seconds_to_run(client, int(90 * days_per_second)) > 60
            time.sleep(2)
            assert client.ping() == {"type": "pong", "id": "p"}

    def test_a_client_that_stalls_in_a_line_is_dropped_with_its_results_so_far(self):
        with server():
            client = Client()
            client.start_numbered(8, LONG)
            client.socket.sendall(b"{")
            client.expect_numbered(8, "disconnected")
            assert client.receive()["code"] == "idle"


unittest.main(warnings="ignore")
