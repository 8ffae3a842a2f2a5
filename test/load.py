#!/usr/bin/env python3
"""Runs the largest comparison that the limits allow, and many comparisons at once."""
import json
import unittest

from support.client import Client, count_periods
from support.samples import ENDLESS, QUICK, detailed, headcount_roster, help_desk, largest
from support.samples import most_numbers, names, skill_targets
from support.server import server

BUSIEST = help_desk([173.6] * 1440, [20_000])


def counted(comparison, rosters, teams, agents):
    """Replaces the rosters with some that give this headcount to each of the first teams."""
    staffed = [team["name"] for team in comparison["teams"][:teams]]
    return {**comparison, "rosters": [headcount_roster(n, agents, staffed) for n in names(rosters)]}


def run_one_day(client, comparison):
    """Returns the result, after checking that the rosters, which are all alike, fared alike."""
    result = client.run({**comparison, "max_days": 1})
    assert result["status"] == "out_of_days", result
    assert all(roster["calls"] == first_counts(result) for roster in result["rosters"])
    return result


def first_counts(result):
    return result["rosters"][0]["calls"]


class Load(unittest.TestCase):
    def test_the_largest_comparison_has_the_same_counts_with_every_target_and_periods(self):
        targets = skill_targets(names(64), share=0.5, within_seconds=600)
        with server():
            client = Client()
            plain = run_one_day(client, largest())
            assert abs(first_counts(plain)["offered"] - 250_000) < 2000

            by_skill = run_one_day(client, largest(skill_targets=targets, period_minutes=360))
            assert count_periods(by_skill) == 32 * 64 * 4
            assert len(plain["rosters"]) == 32 and first_counts(by_skill) == first_counts(plain)

    def test_the_largest_headcounts_run(self):
        rising = [n * 20_000 // 1439 for n in range(1440)]
        with_breaks = ([104] * 470 + [0] * 10) * 3
        with server():
            client = Client()
            for shape, comparison in [
                ("the most numbers", most_numbers()),
                ("the most teams", counted(largest(), rosters=1, teams=64, agents=with_breaks)),
                ("rising", counted(BUSIEST, rosters=32, teams=1, agents=rising)),
                ("jagged", counted(BUSIEST, rosters=32, teams=1, agents=[587, 560] * 720)),
            ]:
                with self.subTest(shape):
                    run_one_day(client, comparison)

    def test_the_largest_steady_headcount_has_the_counts_of_one_shift(self):
        steady = counted(BUSIEST, rosters=32, teams=1, agents=[20_000] * 1440)
        with server():
            client = Client()
            counts = first_counts(run_one_day(client, steady))
            assert counts == first_counts(run_one_day(client, BUSIEST))

    def test_a_result_may_be_longer_than_a_request_may(self):
        with server():
            client = Client()
            client.send("compare", "long", **detailed(skills=64, rosters=32, periods=4, max_days=1))
            while b'"running"' in (line := client.lines.readline()):
                pass
            assert len(line) > 1 << 20 and count_periods(json.loads(line)) == 32 * 64 * 4

            client.send("ping", "x" * (1 << 20))
            assert client.receive()["code"] == "bad_line"

    def test_a_connection_full_of_long_comparisons_does_not_shut_the_others_out(self):
        with server():
            greedy = Client()
            greedy.start_numbered(65, ENDLESS)
            refusal = greedy.next_ending()
            assert (refusal["id"], refusal["code"]) == ("64", "busy"), refusal

            clients = [Client() for _ in range(50)]
            for client in clients:
                client.send("compare", "quick", **QUICK)
            results = [client.next_ending() for client in clients]
            assert [roster["verdict"] for roster in results[0]["rosters"]] == ["below", "above"]
            assert all(result == results[0] for result in results)


unittest.main(warnings="ignore")
