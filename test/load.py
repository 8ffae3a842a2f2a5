#!/usr/bin/env python3
"""Runs the largest comparison that the limits allow, and many comparisons at once."""
from support.harness import ENDLESS, QUICK, Client, largest, server

with server():
    client = Client()
    client.send("compare", "largest", **largest(), max_days=1)
    result = client.next_ending()
    assert result.get("status") == "out_of_days", result
    assert all(roster["calls"] == result["rosters"][0]["calls"] for roster in result["rosters"])
    assert abs(result["rosters"][0]["calls"]["offered"] - 250_000) < 2000

    client.send("ping", "x" * (1 << 20))
    assert client.receive()["code"] == "bad_line"

    # One connection that is full of long comparisons doesn't shut the others out.
    greedy = Client()
    for n in range(65):
        greedy.send("compare", str(n), **ENDLESS)
    refusal = greedy.next_ending()
    assert (refusal["id"], refusal["code"]) == ("64", "busy"), refusal

    clients = [Client() for _ in range(50)]
    for client in clients:
        client.send("compare", "quick", **QUICK)
    results = [client.next_ending() for client in clients]
    assert [roster["verdict"] for roster in results[0]["rosters"]] == ["below", "above"]
    assert all(result == results[0] for result in results)
