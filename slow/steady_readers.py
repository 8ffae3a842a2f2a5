#!/usr/bin/env python3
"""Clients that read steadily but slowly get every last result.

It takes about four minutes. Run it with the server's path in PROGRAM and a free port in PORT.
"""
import pathlib
import sys
import time
from concurrent.futures import ThreadPoolExecutor

sys.path.insert(0, str(pathlib.Path(__file__).resolve().parent.parent / "test"))
from support.harness import Client, morning, quarter_hours, server


def read_a_line_each_second():
    client, endings = Client(), []
    for n in range(64):
        client.send("compare", str(n), **morning())
    while len(endings) < 64:
        if (reply := client.receive())["status"] != "running":
            endings.append((int(reply["id"]), reply["status"]))
        time.sleep(1)
    assert sorted(endings) == [(n, "settled") for n in range(64)]


def watch_progress(slow_lines):
    client = Client()
    client.send("compare", "desk", **quarter_hours([2000] * 48, range(700, 732), share=0.99))
    for _ in range(slow_lines):
        if (reply := client.receive())["status"] != "running":
            return reply
        time.sleep(5)
    return client.next_ending()


with ThreadPoolExecutor() as pool, server():
    mornings = pool.submit(read_a_line_each_second)
    slow, prompt = pool.map(watch_progress, [36, 0])
    assert slow == prompt
    mornings.result()
