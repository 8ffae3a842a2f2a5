#!/usr/bin/env python3
"""Ends the connection of a client that is behind with its reading, and still sending."""
import time
from concurrent.futures import ThreadPoolExecutor

from support.client import Client
from support.samples import DETAILED, ENDLESS
from support.server import server

# With no pause, the replies fit in the systems' buffers, however fast the machine is.
for count, pause in [(8, 0.5), (20, 0)]:
    with server():
        client = Client()
        for n in range(count):
            client.send("compare", str(n), **ENDLESS)
        time.sleep(pause)
        client.socket.sendall(b"\n")
        time.sleep(4)
        client.send("ping", "p")
        time.sleep(0.2)

        endings = [client.next_ending() for _ in range(count)]
        assert sorted(int(last["id"]) for last in endings) == list(range(count))
        assert all(last["status"] == "disconnected" for last in endings)
        assert client.receive()["code"] == "bad_line"
        client.socket.settimeout(1)
        assert client.lines.read() == b""

# A client may finish a long write before it reads on, when its first line has ended the connection.
# It reads until it sees that end, since progress that backs up would keep the line from being read.
# The other results are too long for the client's buffer, and DETAILED's for the server's too.
for count, comparison in [(20, ENDLESS), (3, DETAILED)]:
    with ThreadPoolExecutor() as pool, server():
        client = Client(receive_buffer=16_384)
        for n in range(count):
            client.send("compare", str(n), **comparison)
        write = pool.submit(client.socket.sendall, b"\n" + b"x" * (50 << 20))
        assert client.next_ending()["status"] == "disconnected"
        write.result()
        assert all(client.next_ending()["status"] == "disconnected" for _ in range(count - 1))
        assert client.receive()["code"] == "bad_line"

# A shutdown keeps to its time limit while the server waits for such a client.
with server() as process:
    client = Client()
    for n in range(20):
        client.send("compare", str(n), **ENDLESS)
    client.socket.sendall(b"\n")
    time.sleep(1)
    process.terminate()
    process.wait(timeout=4.5)

# Clients that have been sent everything keep nobody out, even if they never close.
with server(STET_MEMORY="32M"):
    clients = []
    for _ in range(40):
        clients.append(client := Client())
        client.socket.sendall(b"\n")
        assert client.receive()["code"] == "bad_line"
        time.sleep(0.1)

# Nor do clients that leave at once, one after another.
with server(STET_MEMORY="128M"):
    for _ in range(1000):
        client = Client()
        client.socket.sendall(b"\n")
        assert client.receive()["code"] == "bad_line"
        client.close()
