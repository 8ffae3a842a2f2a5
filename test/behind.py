#!/usr/bin/env python3
"""Ends the connection of a client that is behind with its reading, and still sending."""
import time
import unittest
from concurrent.futures import ThreadPoolExecutor

from support.client import Client
from support.samples import DETAILED, ENDLESS
from support.server import server


class Behind(unittest.TestCase):
    def test_a_request_after_the_end_costs_the_client_no_last_result(self):
        # With no pause, the replies fit in the systems' buffers, however fast the machine is.
        for count, pause in [(8, 0.5), (20, 0)]:
            with self.subTest(count=count, pause=pause), server():
                client = Client()
                client.start_numbered(count, ENDLESS)
                time.sleep(pause)
                client.socket.sendall(b"\n")
                time.sleep(4)
                client.send("ping", "p")
                time.sleep(0.2)

                client.expect_numbered(count, "disconnected")
                assert client.receive()["code"] == "bad_line"
                client.socket.settimeout(1)
                assert client.lines.read() == b""

    def test_a_client_may_finish_a_long_write_after_the_end_before_it_reads_on(self):
        # Its first line ends the connection. It reads until it sees that, since progress that backs
        # up would keep the line from being read. The other results are too long for the client's
        # buffer, and DETAILED's for the server's too.
        for count, comparison in [(20, ENDLESS), (3, DETAILED)]:
            with self.subTest(count=count), ThreadPoolExecutor() as pool, server():
                client = Client(receive_buffer=16_384)
                client.start_numbered(count, comparison)
                write = pool.submit(client.socket.sendall, b"\n" + b"x" * (50 << 20))
                assert client.next_ending()["status"] == "disconnected"
                write.result()
                for _ in range(count - 1):
                    assert client.next_ending()["status"] == "disconnected"
                assert client.receive()["code"] == "bad_line"


unittest.main(warnings="ignore")
