#!/usr/bin/env python3
"""A server that is short of memory keeps room for the results that a client hasn't read."""
import unittest

from support.overload import overload
from support.samples import detailed


class Backlog(unittest.TestCase):
    def test_large_results_may_pile_up_unread_while_the_busiest_days_are_run(self):
        busy = detailed(skills=64, rosters=32, periods=4, calls_per_minute=975, handle_seconds=0)
        self.assertEqual(overload("128M", [busy], unread_seconds=20), {"shutdown", "busy"})


unittest.main(warnings="ignore")
