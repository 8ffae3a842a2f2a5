#!/usr/bin/env python3
"""A server that is short of memory refuses new work, and keeps all that it has taken on."""
import collections
import time
from concurrent.futures import ThreadPoolExecutor

from support.client import Client, encode
from support.samples import DETAILED, NO_CALLS, detailed, help_desk, largest, most_numbers
from support.server import server


def send_all(client, comparison):
    line = encode("compare", "#", **comparison)
    for n in range(64):
        client.socket.sendall(line.replace(b"#", b"%d" % n))
    client.send("ping", "all read")


def endings_until(client, is_last):
    endings = []
    while not is_last(reply := client.next_ending()):
        endings.append((int(reply["id"]), reply.get("status") or reply["code"]))
    return endings


def overload(memory, comparisons, unread_seconds=0):
    """Has a client for each comparison send it 64 times, and counts how those end."""
    with ThreadPoolExecutor(2 * len(comparisons)) as pool, server(STET_MEMORY=memory) as process:
        clients = [Client() for _ in comparisons]
        pool.map(send_all, clients, comparisons)
        early = list(pool.map(lambda c: endings_until(c, lambda r: r["type"] == "pong"), clients))
        time.sleep(unread_seconds)
        process.terminate()
        late = list(pool.map(lambda c: endings_until(c, lambda r: "id" not in r), clients))
        for client in clients:
            client.close()
        process.wait(timeout=10)

    counts = collections.Counter()
    for before, after in zip(early, late):
        assert sorted(id for id, _ in before + after) == list(range(64))
        counts.update(ending for _, ending in before + after)
    return counts


# Each takes its memory at a different stage: while it waits, while it runs, or while it's read.
LARGE_PLAN = largest()
BUSY_DAY = help_desk([170] * 1440, range(2000, 2032), share=0.99)
LONG_LIST = {**BUSY_DAY, "teams": [{"name": "desk", "skills": ["a"] * 250_000}]}

# A headcount's numbers make the largest plans.
HEADCOUNTS = most_numbers(NO_CALLS, max_days=100_000)

for memory, comparisons, expected in [
    ("128M", [LARGE_PLAN] * 4, {"shutdown", "busy"}),
    ("128M", [BUSY_DAY] * 16, {"shutdown"}),
    ("128M", [DETAILED], {"shutdown", "busy"}),
    ("128M", [HEADCOUNTS] * 4, {"shutdown", "busy"}),
    ("256M", [HEADCOUNTS] * 4 + [BUSY_DAY] * 4, {"shutdown", "busy"}),
    ("256M", [LARGE_PLAN] * 4 + [BUSY_DAY] * 4, {"shutdown", "busy"}),
    ("256M", [LONG_LIST] + [BUSY_DAY] * 8, {"shutdown", "invalid"}),
    ("512M", [LARGE_PLAN] * 6, {"shutdown", "busy"}),
]:
    counts = overload(memory, comparisons)
    assert set(counts) == expected, (memory, counts)

# Large reports pile up behind a client that has stopped reading, while the busiest days are run.
BUSY_SKILLS = detailed(skills=64, rosters=32, periods=4, calls_per_minute=975, handle_seconds=0)
counts = overload("128M", [BUSY_SKILLS], unread_seconds=20)
assert set(counts) == {"shutdown", "busy"}, counts
