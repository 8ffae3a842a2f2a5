#!/usr/bin/env python3
"""A server that is short of memory refuses new work, and keeps all that it has taken on."""
import unittest

from support.overload import overload
from support.samples import DETAILED, NO_CALLS, detailed, help_desk, largest, most_numbers

# Each takes its memory at a different stage: while it waits, while it runs, or while it's read.
LARGE_PLAN = largest()
BUSY_DAY = help_desk([170] * 1440, range(2000, 2032), share=0.99)
LONG_LIST = {**BUSY_DAY, "teams": [{"name": "desk", "skills": ["a"] * 250_000}]}

# A headcount's numbers make the largest plans.
HEADCOUNTS = most_numbers(NO_CALLS, max_days=100_000)


class Memory(unittest.TestCase):
    def test_large_plans_are_refused_when_they_do_not_fit(self):
        for memory, clients in [("128M", 4), ("512M", 6)]:
            with self.subTest(memory):
                self.assertEqual(overload(memory, [LARGE_PLAN] * clients), {"shutdown", "busy"})

    def test_large_headcounts_are_refused_when_they_do_not_fit(self):
        self.assertEqual(overload("128M", [HEADCOUNTS] * 4), {"shutdown", "busy"})

    def test_large_results_are_refused_when_they_do_not_fit(self):
        self.assertEqual(overload("128M", [DETAILED]), {"shutdown", "busy"})

    def test_busy_days_are_all_accepted_and_take_turns(self):
        self.assertEqual(overload("128M", [BUSY_DAY] * 16), {"shutdown"})

    def test_large_plans_leave_room_for_busy_days(self):
        for kind, large in [("headcounts", HEADCOUNTS), ("shifts", LARGE_PLAN)]:
            with self.subTest(kind):
                endings = overload("256M", [large] * 4 + [BUSY_DAY] * 4)
                self.assertEqual(endings, {"shutdown", "busy"})

    def test_reading_long_lists_leaves_room_for_busy_days(self):
        self.assertEqual(overload("256M", [LONG_LIST] + [BUSY_DAY] * 8), {"shutdown", "invalid"})


unittest.main(warnings="ignore")
