#!/usr/bin/env python3
"""Rosters that have their verdict cost little, however long a close one goes on."""
import unittest

from support.client import Client
from support.samples import comparison, headcount_roster, names, skill_targets
from support.server import processor_ticks, server

CLOSE = headcount_roster("close", [50])
EMPTY = [{"name": name, "headcounts": []} for name in names(31)]


def quiet_hour(rosters):
    """Each of 64 rare skills has a target that can't be cleared."""
    skills = names(64)
    return comparison(
        [0.05],
        rosters,
        skills,
        interval_minutes=60,
        handle_seconds=60,
        patience_seconds=60,
        skill_targets=skill_targets(skills, share=0.9999, within_seconds=20),
        max_days=100_000,
    )


def run(process, rosters):
    """Returns the standings, and the processor time, which other scripts sway less than a clock."""
    client, before = Client(), processor_ticks(process)
    last = client.run(quiet_hour(rosters))
    assert last["status"] == "out_of_days"
    return {roster["name"]: roster for roster in last["rosters"]}, processor_ticks(process) - before


class Effort(unittest.TestCase):
    def test_rosters_with_a_verdict_do_not_slow_a_close_one(self):
        with server() as process:
            standings, ticks_alone = run(process, [CLOSE])
            alone = standings["close"]
            assert alone["verdict"] == "too_close"
            assert alone["calls"]["on_time"] == alone["calls"]["offered"] == 320_068

            for place, rosters in [("first", [CLOSE] + EMPTY), ("last", EMPTY + [CLOSE])]:
                with self.subTest(close_roster=place):
                    standings, ticks = run(process, rosters)
                    assert standings.pop("close") == alone
                    verdicts = {(each["verdict"], each["days"]) for each in standings.values()}
                    assert verdicts == {("below", 31)}
                    assert ticks <= 2 * ticks_alone, (ticks, ticks_alone)


unittest.main(warnings="ignore")
