#!/usr/bin/env python3
"""Ends comparisons while they're at work, which a simulated clock can't do."""
import collections
import socket
import time
import unittest

from support.client import Client, count_periods
from support.samples import DETAILED, ENDLESS, QUICK, help_desk
from support.server import becomes_idle, server


def cancel(client):
    client.send("cancel", "long")


def send_bad_line(client):
    client.socket.sendall(b"not a request\n")


class Endings(unittest.TestCase):
    @classmethod
    def setUpClass(cls):
        with server():
            cls.quick_result = Client().run(QUICK)
        assert cls.quick_result["status"] == "settled"

    def test_a_quick_comparison_overtakes_a_long_one_that_only_its_client_can_cancel(self):
        with server():
            client, stranger = Client(), Client()
            client.start_long(ENDLESS)
            assert client.run(QUICK) == self.quick_result
            client.send("compare", "long", **QUICK)
            assert client.next_ending()["code"] == "id_in_use"

            cancel(stranger)
            assert stranger.receive()["code"] == "not_running"
            cancel(client)
            canceled = client.next_ending()
            assert canceled["status"] == "canceled" and canceled["days"] > 0, canceled
            assert client.run(QUICK) == self.quick_result

    def test_a_client_that_closes_its_sending_side_still_gets_its_results(self):
        with server():
            client = Client()
            client.send("compare", "q", **QUICK)
            client.socket.shutdown(socket.SHUT_WR)
            assert client.next_ending() == self.quick_result
            assert client.lines.read() == b""

    def test_a_bad_line_leaves_a_comparison_its_results_so_far(self):
        with server():
            for line in [b"not a request", b"x" * (2 << 20)]:
                with self.subTest(line_size=len(line)):
                    client = Client()
                    client.start_long(ENDLESS)
                    client.socket.sendall(line + b"\n")
                    last = client.next_ending()
                    assert last.get("status") == "disconnected" and last["days"] > 0, last
                    assert client.receive()["code"] == "bad_line"
                    client.close()

    def test_however_a_comparison_is_ended_its_one_last_result_has_its_periods(self):
        with server() as process:
            for status, end in [
                ("canceled", cancel),
                ("disconnected", send_bad_line),
                ("shutdown", lambda client: process.terminate()),
            ]:
                with self.subTest(status):
                    client = Client()
                    client.start_long(DETAILED)
                    end(client)
                    last = client.next_ending()
                    assert last["status"] == status and last["days"] > 0
                    assert count_periods(last) == 10_000
                    client.socket.shutdown(socket.SHUT_WR)
                    assert b'"result"' not in client.lines.read()
                    client.close()
            process.wait(timeout=10)

    def test_a_comparison_that_runs_out_of_memory_fails_and_its_connection_carries_on(self):
        with server(STET_MEMORY="16M"):
            client = Client()
            assert client.run(help_desk([170] * 1440, [1000]))["status"] == "failed"
            assert client.run(QUICK) == self.quick_result

    def test_each_comparison_ends_once_when_cancels_and_a_shutdown_race_with_the_work(self):
        with server() as process:
            client = Client()
            client.start_numbered(64, ENDLESS)
            time.sleep(1)
            for n in range(0, 64, 2):
                client.send("cancel", str(n))
            client.send("ping", "all read")
            replies = []
            while (reply := client.receive())["type"] != "pong":
                replies.append(reply)
            process.terminate()
            while (reply := client.receive())["type"] == "result":
                replies.append(reply)
            assert reply["code"] == "shutdown" and client.lines.read() == b""
            client.close()
            process.wait(timeout=10)

        statuses = collections.defaultdict(list)
        for reply in replies:
            statuses[reply["id"]].append(reply["status"])
        for n in range(64):
            *progress, last = statuses[str(n)]
            assert set(progress) == {"running"}, (n, progress)
            assert last == ("shutdown" if n % 2 else "canceled"), (n, last)

    def test_the_work_stops_when_its_comparison_is_canceled_or_its_connection_ends(self):
        with server() as process:
            for leave in [cancel, send_bad_line, Client.close]:
                with self.subTest(leave.__name__):
                    client = Client()
                    client.start_long(ENDLESS)
                    leave(client)
                    assert becomes_idle(process)


unittest.main(warnings="ignore")
