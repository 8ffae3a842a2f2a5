#!/usr/bin/env python3
"""A shutdown sends a client its results so far and says goodbye, whatever that client is sending."""
import contextlib
import signal
import socket
import threading
import time
import unittest

from support.client import Client, encode
from support.samples import ENDLESS
from support.server import server


def send_pings(client):
    pings = encode("ping", "p" * 128) * 100_000
    while True:
        client.socket.sendall(pings)


def send_comparisons(client):
    line = encode("compare", "next", **ENDLESS)
    while True:
        client.socket.sendall(line * 100)


def stall_in_a_line(client):
    client.socket.sendall(b'{"type":')


def trickle_a_line(client):
    while True:
        client.socket.sendall(b" ")
        time.sleep(0.01)


def until_closed(talk, client):
    with contextlib.suppress(OSError):
        talk(client)


class Shutdown(unittest.TestCase):
    def test_a_client_gets_its_results_so_far_whether_or_not_it_can_still_send(self):
        for stop in [signal.SIGTERM, signal.SIGINT]:
            with self.subTest(stop.name), server() as process:
                clients = [Client(), Client()]
                for client in clients:
                    client.send("compare", "long", **ENDLESS)
                clients[1].socket.shutdown(socket.SHUT_WR)
                for client in clients:
                    client.wait_for_progress()
                process.send_signal(stop)
                for client in clients:
                    last = client.next_ending()
                    assert last.get("status") == "shutdown" and last["days"] > 0, last
                    assert client.receive()["code"] == "shutdown"
                assert process.wait(timeout=10) == 0

    def test_a_client_gets_its_last_result_in_time_whatever_it_is_sending(self):
        for talk in [send_pings, send_comparisons, stall_in_a_line, trickle_a_line]:
            with self.subTest(talk.__name__), server() as process:
                client = Client()
                client.start_long(ENDLESS)
                threading.Thread(target=until_closed, args=(talk, client), daemon=True).start()
                threading.Timer(0.3, process.terminate).start()

                start, statuses = time.monotonic(), []
                while "id" in (reply := client.receive()):
                    if reply["id"] == "long" and reply["status"] != "running":
                        statuses.append(reply["status"])
                assert (statuses, reply["code"]) == (["shutdown"], "shutdown"), (statuses, reply)

                # The server cuts off what's left 3.4 s after SIGTERM, so later results are luck.
                assert time.monotonic() - start < 3.5
                client.close()
                process.wait(timeout=10)

    def test_a_client_that_has_stopped_reading_does_not_hold_it_up(self):
        for connection, count, line, pause in [("open", 64, b"", 3), ("ending", 20, b"\n", 1)]:
            with self.subTest(connection=connection), server() as process:
                client = Client()
                client.start_numbered(count, ENDLESS)
                client.socket.sendall(line)
                time.sleep(pause)
                process.terminate()
                process.wait(timeout=4.5)


unittest.main(warnings="ignore")
