"""Talks to the server over a real socket, and checks that each result adds up."""
import json
import socket
from collections import Counter

from .server import PORT


def encode(type, id, **fields):
    return json.dumps({"type": type, "id": id, **fields}, separators=(",", ":")).encode() + b"\n"


def check_sum(parts, whole, counts):
    for count in counts:
        assert sum(part["calls"][count] for part in parts) == whole["calls"][count], count


def check_parts(roster, status):
    check_sum(roster["skills"], roster, ["offered", "answered", "hung_up", "still_waiting"])
    for skill in roster["skills"]:
        if "periods" in skill:
            assert status != "running"
            check_sum(skill["periods"], skill, skill["calls"])


def check_numbered(results, count, status):
    """Each id up to `count` has exactly one of the results, and it has this status."""
    endings = [(result.get("id"), result.get("status")) for result in results]
    assert Counter(endings) == Counter((str(n), status) for n in range(count)), endings


def count_periods(result):
    return sum(len(skill["periods"]) for roster in result["rosters"] for skill in roster["skills"])


class Client:
    def __init__(self, receive_buffer=None):
        self.socket = socket.socket()
        if receive_buffer:
            self.socket.setsockopt(socket.SOL_SOCKET, socket.SO_RCVBUF, receive_buffer)
        self.socket.settimeout(100)
        self.socket.connect(("127.0.0.1", PORT))
        self.lines = self.socket.makefile("rb")

    def send(self, type, id, **fields):
        self.socket.sendall(encode(type, id, **fields))

    def start_numbered(self, count, comparison):
        """Sends the comparison this many times, with ids that count from 0."""
        line = encode("compare", "#", **comparison)  # A large one is slow to encode.
        for n in range(count):
            self.socket.sendall(line.replace(b"#", b"%d" % n, 1))

    def start_long(self, comparison):
        """Sends the comparison with the id `long`, and waits until it has run for some days."""
        self.send("compare", "long", **comparison)
        self.wait_for_progress()

    def run(self, comparison):
        """Sends the comparison, and returns its last result."""
        self.send("compare", "q", **comparison)
        last = self.next_ending()
        assert (last["type"], last.get("id")) == ("result", "q"), last
        return last

    def ping(self):
        self.send("ping", "p")
        return self.receive()

    def receive(self):
        reply = json.loads(self.lines.readline())
        for roster in reply.get("rosters", []):
            calls = roster["calls"]
            assert calls["offered"] == calls["answered"] + calls["hung_up"] + calls["still_waiting"]
            assert roster["days"] == reply["days"] or roster["verdict"] != "too_close"
            if "skills" in roster:
                check_parts(roster, reply["status"])
        return reply

    def wait_for_progress(self):
        while self.receive()["days"] == 0:
            pass

    def next_ending(self):
        """Returns the next reply that isn't progress."""
        while (reply := self.receive()).get("status") == "running":
            pass
        return reply

    def expect_numbered(self, count, status):
        """Reads the last result of each comparison that `start_numbered` sent."""
        check_numbered([self.next_ending() for _ in range(count)], count, status)

    def close(self):
        self.lines.close()
        self.socket.close()
