#!/usr/bin/env python3
"""A server that is short of memory refuses new work, and keeps all that it has taken on."""
import time
import unittest
from concurrent.futures import ThreadPoolExecutor

from support.client import Client
from support.samples import DETAILED, NO_CALLS, detailed, help_desk, largest, most_numbers
from support.server import server

# Each takes its memory at a different stage: while it waits, while it runs, or while it's read.
LARGE_PLAN = largest()
BUSY_DAY = help_desk([170] * 1440, range(2000, 2032), share=0.99)
LONG_LIST = {**BUSY_DAY, "teams": [{"name": "desk", "skills": ["a"] * 250_000}]}

# A headcount's numbers make the largest plans.
HEADCOUNTS = most_numbers(NO_CALLS, max_days=100_000)


def send_all(client, comparison):
    client.start_numbered(64, comparison)
    client.send("ping", "all read")


def endings_until(client, is_last):
    endings = []
    while not is_last(reply := client.next_ending()):
        endings.append((int(reply["id"]), reply.get("status") or reply["code"]))
    return endings


def overload(memory, comparisons, unread_seconds=0):
    """Has a client for each comparison send it 64 times, and returns the ways that those end."""
    with ThreadPoolExecutor(2 * len(comparisons)) as pool, server(STET_MEMORY=memory) as process:
        clients = [Client() for _ in comparisons]
        pool.map(send_all, clients, comparisons)
        early = list(pool.map(lambda c: endings_until(c, lambda r: r["type"] == "pong"), clients))
        time.sleep(unread_seconds)
        process.terminate()
        late = list(pool.map(lambda c: endings_until(c, lambda r: "id" not in r), clients))
        for client in clients:
            client.close()
        process.wait(timeout=10)

    endings = set()
    for before, after in zip(early, late):
        assert sorted(id for id, _ in before + after) == list(range(64))
        endings.update(ending for _, ending in before + after)
    return endings


class Memory(unittest.TestCase):
    def test_large_plans_are_refused_when_they_do_not_fit(self):
        for memory, clients in [("128M", 4), ("512M", 6)]:
            with self.subTest(memory):
                self.assertEqual(overload(memory, [LARGE_PLAN] * clients), {"shutdown", "busy"})

    def test_large_headcounts_are_refused_when_they_do_not_fit(self):
        self.assertEqual(overload("128M", [HEADCOUNTS] * 4), {"shutdown", "busy"})

    def test_large_results_are_refused_when_they_do_not_fit(self):
        self.assertEqual(overload("128M", [DETAILED]), {"shutdown", "busy"})

    def test_busy_days_are_all_accepted_and_take_turns(self):
        self.assertEqual(overload("128M", [BUSY_DAY] * 16), {"shutdown"})

    def test_large_plans_leave_room_for_busy_days(self):
        for kind, large in [("headcounts", HEADCOUNTS), ("shifts", LARGE_PLAN)]:
            with self.subTest(kind):
                endings = overload("256M", [large] * 4 + [BUSY_DAY] * 4)
                self.assertEqual(endings, {"shutdown", "busy"})

    def test_reading_long_lists_leaves_room_for_busy_days(self):
        self.assertEqual(overload("256M", [LONG_LIST] + [BUSY_DAY] * 8), {"shutdown", "invalid"})

    def test_large_results_may_pile_up_unread_while_the_busiest_days_are_run(self):
        busy = detailed(skills=64, rosters=32, periods=4, calls_per_minute=975, handle_seconds=0)
        self.assertEqual(overload("128M", [busy], unread_seconds=20), {"shutdown", "busy"})


unittest.main(warnings="ignore")
