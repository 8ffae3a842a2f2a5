#!/usr/bin/env python3
"""Clients that read steadily but slowly get every last result.

It takes about four minutes. Run it with the server's path in PROGRAM and a free port in PORT.
"""
import pathlib
import sys
import threading
import time
import unittest
from concurrent.futures import ThreadPoolExecutor

sys.path.insert(0, str(pathlib.Path(__file__).resolve().parent.parent / "test"))
from support.client import Client, check_numbered
from support.samples import comparison, headcount_roster, morning
from support.server import server

# It streams its progress for about two minutes.
LARGE_DESK = comparison(
    [2000] * 48,
    [headcount_roster(str(n), [n] * 48) for n in range(700, 732)],
    interval_minutes=15,
    handle_seconds=300,
    share=0.99,
)


def read_a_line_each_second():
    client, results = Client(), []
    client.start_numbered(64, morning(period_minutes=30))
    while len(results) < 64:
        if (reply := client.receive())["status"] != "running":
            results.append(reply)
        time.sleep(1)
    check_numbered(results, 64, "settled")


def save_each_result_and_ping():
    client, results = Client(receive_buffer=65_536), []
    client.start_numbered(40, morning(period_minutes=30))
    threading.Timer(70, client.send, ["ping", "p"]).start()
    while (reply := client.next_ending())["type"] == "result":
        results.append(reply)
        time.sleep(3)
    check_numbered(results, 40, "settled")
    assert reply["type"] == "pong" or reply["code"] == "idle", reply


def watch_progress(slow_lines):
    client = Client()
    client.send("compare", "desk", **LARGE_DESK)
    for _ in range(slow_lines):
        if (reply := client.receive())["status"] != "running":
            return reply
        time.sleep(5)
    return client.next_ending()


class SteadyReaders(unittest.TestCase):
    def test_slow_readers_side_by_side_each_get_every_last_result(self):
        with ThreadPoolExecutor() as pool, server():
            steady = pool.submit(read_a_line_each_second)
            saving = pool.submit(save_each_result_and_ping)
            with self.subTest("one that reads progress every five seconds"):
                slow, prompt = pool.map(watch_progress, [36, 0])
                assert slow == prompt
            with self.subTest("one that reads a line each second"):
                steady.result()
            with self.subTest("one that saves each result, and sends a ping"):
                saving.result()


unittest.main(warnings="ignore")
