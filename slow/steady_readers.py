#!/usr/bin/env python3
"""Clients that read steadily but slowly get every last result.

It takes about four minutes. Run it with the server's path in PROGRAM and a free port in PORT.
"""
import pathlib
import sys
import threading
import time
from concurrent.futures import ThreadPoolExecutor

sys.path.insert(0, str(pathlib.Path(__file__).resolve().parent.parent / "test"))
from support.client import Client
from support.samples import comparison, headcount_roster, morning
from support.server import server

# It streams its progress for about two minutes.
LARGE_DESK = comparison(
    [2000] * 48,
    [headcount_roster(str(n), [n] * 48) for n in range(700, 732)],
    interval_minutes=15,
    handle_seconds=300,
    share=0.99,
)


def read_a_line_each_second():
    client, endings = Client(), []
    for n in range(64):
        client.send("compare", str(n), **morning(period_minutes=30))
    while len(endings) < 64:
        if (reply := client.receive())["status"] != "running":
            endings.append((int(reply["id"]), reply["status"]))
        time.sleep(1)
    assert sorted(endings) == [(n, "settled") for n in range(64)]


def save_each_result_and_ping():
    client, endings = Client(receive_buffer=65_536), []
    for n in range(40):
        client.send("compare", str(n), **morning(period_minutes=30))
    threading.Timer(70, client.send, ["ping", "p"]).start()
    while (reply := client.next_ending())["type"] == "result":
        endings.append((int(reply["id"]), reply["status"]))
        time.sleep(3)
    assert sorted(endings) == [(n, "settled") for n in range(40)]
    assert reply["type"] == "pong" or reply["code"] == "idle", reply


def watch_progress(slow_lines):
    client = Client()
    client.send("compare", "desk", **LARGE_DESK)
    for _ in range(slow_lines):
        if (reply := client.receive())["status"] != "running":
            return reply
        time.sleep(5)
    return client.next_ending()


with ThreadPoolExecutor() as pool, server():
    mornings = [pool.submit(read_a_line_each_second), pool.submit(save_each_result_and_ping)]
    slow, prompt = pool.map(watch_progress, [36, 0])
    assert slow == prompt
    for reader in mornings:
        reader.result()
