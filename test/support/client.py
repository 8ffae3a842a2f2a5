"""Talks to the server over a real socket, and checks that each result adds up."""
import json
import socket

from .server import PORT


def encode(type, id, **fields):
    return json.dumps({"type": type, "id": id, **fields}, separators=(",", ":")).encode() + b"\n"


def check_sum(parts, whole, counts):
    for count in counts:
        assert sum(part["calls"][count] for part in parts) == whole["calls"][count], count


def check_parts(roster, status):
    check_sum(roster["skills"], roster, ["offered", "answered", "hung_up", "still_waiting"])
    for skill in roster["skills"]:
        if "periods" in skill:
            assert status != "running"
            check_sum(skill["periods"], skill, skill["calls"])


def count_periods(result):
    return sum(len(skill["periods"]) for roster in result["rosters"] for skill in roster["skills"])


class Client:
    def __init__(self, receive_buffer=None):
        self.socket = socket.socket()
        if receive_buffer:
            self.socket.setsockopt(socket.SOL_SOCKET, socket.SO_RCVBUF, receive_buffer)
        self.socket.settimeout(100)
        self.socket.connect(("127.0.0.1", PORT))
        self.lines = self.socket.makefile("rb")

    def send(self, type, id, **fields):
        self.socket.sendall(encode(type, id, **fields))

    def receive(self):
        reply = json.loads(self.lines.readline())
        for roster in reply.get("rosters", []):
            calls = roster["calls"]
            assert calls["offered"] == calls["answered"] + calls["hung_up"] + calls["still_waiting"]
            assert roster["days"] == reply["days"] or roster["verdict"] != "too_close"
            if "skills" in roster:
                check_parts(roster, reply["status"])
        return reply

    def wait_for_progress(self):
        while self.receive()["days"] == 0:
            pass

    def next_ending(self):
        """Returns the next reply that isn't progress."""
        while (reply := self.receive()).get("status") == "running":
            pass
        return reply

    def close(self):
        self.lines.close()
        self.socket.close()
