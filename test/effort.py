#!/usr/bin/env python3
"""Rosters that have their verdict cost little, however long a close one goes on."""
from support.harness import Client, processor_ticks, server

NAMES = [str(n) for n in range(64)]
DEMAND = {"calls": [0.05], "handle_seconds": 60, "patience_seconds": 60}
QUIET = {
    "forecast": {"interval_minutes": 60, "demand": [{"skill": name, **DEMAND} for name in NAMES]},
    "teams": [{"name": "desk", "skills": NAMES}],
    "target": {"share": 0.8, "within_seconds": 20},
    "skill_targets": [{"skill": name, "share": 0.9999, "within_seconds": 20} for name in NAMES],
    "max_days": 100_000,
}
CLOSE = {"name": "close", "headcounts": [{"team": "desk", "agents": [50]}]}
EMPTY = [{"name": name, "headcounts": []} for name in NAMES[:31]]


def run(process, rosters):
    """Returns the standings, and the processor time, which other scripts sway less than a clock."""
    client, before = Client(), processor_ticks(process)
    client.send("compare", "quiet", **QUIET, rosters=rosters)
    last = client.next_ending()
    assert last["status"] == "out_of_days"
    return {roster["name"]: roster for roster in last["rosters"]}, processor_ticks(process) - before


with server() as process:
    standings, ticks_alone = run(process, [CLOSE])
    alone = standings["close"]
    assert alone["verdict"] == "too_close"
    assert alone["calls"]["on_time"] == alone["calls"]["offered"] == 320_068

    for rosters in [[CLOSE] + EMPTY, EMPTY + [CLOSE]]:
        standings, ticks = run(process, rosters)
        assert standings.pop("close") == alone
        assert {(each["verdict"], each["days"]) for each in standings.values()} == {("below", 31)}
        assert ticks <= 2 * ticks_alone, (ticks, ticks_alone)
