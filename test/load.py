#!/usr/bin/env python3
"""Runs the largest comparison that the limits allow, and many comparisons at once."""
import json

from support.client import Client, count_periods
from support.samples import ENDLESS, QUICK, detailed, headcount_roster, help_desk, largest
from support.samples import most_numbers, names, skill_targets
from support.server import server


def counted(comparison, rosters, teams, agents):
    """Replaces the rosters with some that give this headcount to each of the first teams."""
    staffed = [team["name"] for team in comparison["teams"][:teams]]
    return {**comparison, "rosters": [headcount_roster(n, agents, staffed) for n in names(rosters)]}


with server():
    client = Client()
    client.send("compare", "largest", **largest(), max_days=1)
    result = client.next_ending()
    assert result.get("status") == "out_of_days", result
    assert all(roster["calls"] == result["rosters"][0]["calls"] for roster in result["rosters"])
    assert abs(result["rosters"][0]["calls"]["offered"] - 250_000) < 2000

    # With a target for every skill and the most periods, the same callers get the same service.
    targets = skill_targets(names(64), share=0.5, within_seconds=600)
    client.send(
        "compare", "by skill", **largest(), max_days=1, skill_targets=targets, period_minutes=360
    )
    by_skill = client.next_ending()
    assert count_periods(by_skill) == 32 * 64 * 4
    assert [r["calls"] for r in by_skill["rosters"]] == [r["calls"] for r in result["rosters"]]

    # Headcounts have the most numbers that fit in a line, and then the most agents in each shape.
    busiest = help_desk([173.6] * 1440, [20_000])
    for comparison in [
        most_numbers(),
        counted(largest(), rosters=1, teams=64, agents=([104] * 470 + [0] * 10) * 3),
        counted(busiest, rosters=32, teams=1, agents=[n * 20_000 // 1439 for n in range(1440)]),
        counted(busiest, rosters=32, teams=1, agents=[587, 560] * 720),
        counted(busiest, rosters=32, teams=1, agents=[20_000] * 1440),
    ]:
        client.send("compare", "counted", **comparison, max_days=1)
        result = client.next_ending()
        assert result.get("status") == "out_of_days", result
        assert all(roster["calls"] == result["rosters"][0]["calls"] for roster in result["rosters"])

    # The last of those never changes.
    client.send("compare", "one shift", **busiest, max_days=1)
    assert client.next_ending()["rosters"][0]["calls"] == result["rosters"][0]["calls"]

    # A result may be longer than a request.
    client.send("compare", "long", **{**detailed(skills=64, rosters=32, periods=4), "max_days": 1})
    while b'"running"' in (line := client.lines.readline()):
        pass
    assert len(line) > 1 << 20 and count_periods(json.loads(line)) == 32 * 64 * 4

    client.send("ping", "x" * (1 << 20))
    assert client.receive()["code"] == "bad_line"

    # One connection that is full of long comparisons doesn't shut the others out.
    greedy = Client()
    for n in range(65):
        greedy.send("compare", str(n), **ENDLESS)
    refusal = greedy.next_ending()
    assert (refusal["id"], refusal["code"]) == ("64", "busy"), refusal

    clients = [Client() for _ in range(50)]
    for client in clients:
        client.send("compare", "quick", **QUICK)
    results = [client.next_ending() for client in clients]
    assert [roster["verdict"] for roster in results[0]["rosters"]] == ["below", "above"]
    assert all(result == results[0] for result in results)
