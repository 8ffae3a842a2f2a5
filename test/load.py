#!/usr/bin/env python3
"""Runs the largest comparison that the limits allow, and many comparisons at once."""
from support.harness import ENDLESS, QUICK, Client, server


def largest():
    """Every team has every skill, and the line is nearly 1 MiB."""
    names = [str(n) for n in range(64)]
    demand = {"calls": [2.7126] * 1440, "handle_seconds": 3600, "patience_seconds": 600}
    shifts = [
        {"team": names[n % 64], "agents": 160, "start_minute": n, "end_minute": 1440}
        for n in range(125)
    ]
    return {
        "forecast": {"interval_minutes": 1, "demand": [{"skill": name, **demand} for name in names]},
        "teams": [{"name": name, "skills": names} for name in names],
        "rosters": [{"name": name, "shifts": shifts} for name in names[:32]],
        "target": {"share": 0.8, "within_seconds": 20},
    }


with server():
    client = Client()
    client.send("compare", "largest", **largest(), max_days=1)
    result = client.next_ending()
    assert result.get("status") == "out_of_days", result
    assert all(roster["calls"] == result["rosters"][0]["calls"] for roster in result["rosters"])
    assert abs(result["rosters"][0]["calls"]["offered"] - 250_000) < 2000

    client.send("ping", "x" * (1 << 20))
    assert client.receive()["code"] == "bad_line"

    # One connection that is full of long comparisons doesn't shut the others out.
    greedy = Client()
    for n in range(65):
        greedy.send("compare", str(n), **ENDLESS)
    refusal = greedy.next_ending()
    assert (refusal["id"], refusal["code"]) == ("64", "busy"), refusal

    clients = [Client() for _ in range(50)]
    for client in clients:
        client.send("compare", "quick", **QUICK)
    results = [client.next_ending() for client in clients]
    assert [roster["verdict"] for roster in results[0]["rosters"]] == ["below", "above"]
    assert all(result == results[0] for result in results)
