"""Starts the built server, and talks to it over real sockets."""
import contextlib
import json
import os
import pathlib
import socket
import subprocess
import time

PORT = int(os.environ["PORT"])


@contextlib.contextmanager
def server(**settings):
    command = [os.environ["PROGRAM"], "--listen", f"127.0.0.1:{PORT}"]
    process = subprocess.Popen(command, stdout=subprocess.PIPE, env={**os.environ, **settings})
    try:
        assert process.stdout.readline().startswith(b"listening on")
        yield process
        process.terminate()
        assert process.wait(timeout=10) == 0
    finally:
        process.kill()


def processor_ticks(process):
    with open(f"/proc/{process.pid}/stat") as stat:
        user, system = stat.read().rpartition(")")[2].split()[11:13]
    return int(user) + int(system)


def becomes_idle(process):
    """Waits up to ten seconds for the server to stop computing."""
    for _ in range(20):
        before = processor_ticks(process)
        time.sleep(0.5)
        if processor_ticks(process) - before <= 1:
            return True
    return False


def encode(type, id, **fields):
    return json.dumps({"type": type, "id": id, **fields}, separators=(",", ":")).encode() + b"\n"


def check_sum(parts, whole, counts):
    for count in counts:
        assert sum(part["calls"][count] for part in parts) == whole["calls"][count], count


def check_parts(roster, status):
    check_sum(roster["skills"], roster, ["offered", "answered", "hung_up", "still_waiting"])
    for skill in roster["skills"]:
        if "periods" in skill:
            assert status != "running"
            check_sum(skill["periods"], skill, skill["calls"])


def count_periods(result):
    return sum(len(skill["periods"]) for roster in result["rosters"] for skill in roster["skills"])


class Client:
    def __init__(self, receive_buffer=None):
        self.socket = socket.socket()
        if receive_buffer:
            self.socket.setsockopt(socket.SOL_SOCKET, socket.SO_RCVBUF, receive_buffer)
        self.socket.settimeout(100)
        self.socket.connect(("127.0.0.1", PORT))
        self.lines = self.socket.makefile("rb")

    def send(self, type, id, **fields):
        self.socket.sendall(encode(type, id, **fields))

    def receive(self):
        reply = json.loads(self.lines.readline())
        for roster in reply.get("rosters", []):
            calls = roster["calls"]
            assert calls["offered"] == calls["answered"] + calls["hung_up"] + calls["still_waiting"]
            assert roster["days"] == reply["days"] or roster["verdict"] != "too_close"
            if "skills" in roster:
                check_parts(roster, reply["status"])
        return reply

    def wait_for_progress(self):
        while self.receive()["days"] == 0:
            pass

    def next_ending(self):
        """Returns the next reply that isn't progress."""
        while (reply := self.receive()).get("status") == "running":
            pass
        return reply

    def close(self):
        self.lines.close()
        self.socket.close()


def help_desk(calls, agent_counts):
    """A day of one-minute intervals, with a roster for each number of agents."""
    demand = {"skill": "tech", "calls": calls, "handle_seconds": 240, "patience_seconds": 120}
    shift = {"team": "desk", "start_minute": 0, "end_minute": len(calls)}
    return {
        "forecast": {"interval_minutes": 1, "demand": [demand]},
        "teams": [{"name": "desk", "skills": ["tech"]}],
        "rosters": [{"name": str(n), "shifts": [{**shift, "agents": n}]} for n in agent_counts],
        "target": {"share": 0.8, "within_seconds": 20},
    }


def quarter_hours(calls, agent_counts, share):
    """A day of 15-minute intervals, with a steady headcount for each number of agents."""
    demand = {"skill": "tech", "calls": calls, "handle_seconds": 300, "patience_seconds": 120}
    return {
        "forecast": {"interval_minutes": 15, "demand": [demand]},
        "teams": [{"name": "desk", "skills": ["tech"]}],
        "rosters": [
            {"name": str(n), "headcounts": [{"team": "desk", "agents": [n] * len(calls)}]}
            for n in agent_counts
        ],
        "target": {"share": share, "within_seconds": 20},
    }


def morning():
    """README.md's first example, in half-hour periods."""
    request = json.loads((pathlib.Path(__file__).parents[2] / "examples/morning.json").read_text())
    del request["type"], request["id"]
    return {**request, "period_minutes": 30}


def largest():
    """Every team has every skill, and the line is nearly 1 MiB."""
    names = [str(n) for n in range(64)]
    demand = {"calls": [2.7126] * 1440, "handle_seconds": 3600, "patience_seconds": 600}
    shifts = [
        {"team": names[n % 64], "agents": 160, "start_minute": n, "end_minute": 1440}
        for n in range(125)
    ]
    return {
        "forecast": {"interval_minutes": 1, "demand": [{"skill": name, **demand} for name in names]},
        "teams": [{"name": name, "skills": names} for name in names],
        "rosters": [{"name": name, "shifts": shifts} for name in names[:32]],
        "target": {"share": 0.8, "within_seconds": 20},
    }


def counted(comparison, rosters, teams, agents):
    """Replaces the rosters with some that give this headcount to each of the first teams."""
    entries = [{"team": team["name"], "agents": agents} for team in comparison["teams"][:teams]]
    rosters = [{"name": str(n), "headcounts": entries} for n in range(rosters)]
    return {**comparison, "rosters": rosters}


def most_numbers():
    """Nearly all of the line's 1 MiB is headcounts, and each roster has nearly 20,000 stints."""
    comparison = help_desk([170] * 1440, [])
    comparison["teams"] = [{"name": str(n), "skills": ["tech"]} for n in range(11)]
    return counted(comparison, rosters=32, teams=11, agents=[5, 0, 0, 0] * 360)


def detailed(skills, rosters, periods):
    """Every skill has the longest name, and a target that can't be cleared."""
    names = [str(n).ljust(128, "x") for n in range(skills)]
    demand = {"calls": [1] * periods, "handle_seconds": 1, "patience_seconds": 60}
    shift = {"team": "desk", "agents": 100, "start_minute": 0, "end_minute": periods}
    return {
        "forecast": {"interval_minutes": 1, "demand": [{"skill": name, **demand} for name in names]},
        "teams": [{"name": "desk", "skills": names}],
        "rosters": [{"name": str(n), "shifts": [shift]} for n in range(rosters)],
        "target": {"share": 0.8, "within_seconds": 20},
        "skill_targets": [{"skill": name, "share": 0.9999, "within_seconds": 5} for name in names],
        "period_minutes": 1,
        "max_days": 100_000,
    }


# It has the most periods that a result may have, and nearly the most skills.
DETAILED = detailed(skills=50, rosters=25, periods=8)

QUICK = help_desk([20] * 480, [60, 100])

# Nobody calls, so there's never a verdict, and its many agents keep it busy for about a minute.
ENDLESS = {**help_desk([1e-15], range(19_969, 20_001)), "max_days": 100_000}
