#!/usr/bin/env python3
"""ask.py PORT FILE: sends the request in FILE to a local server, and prints the replies."""
import json
import socket
import sys

port, path = sys.argv[1:]
with open(path) as file, socket.create_connection(("127.0.0.1", int(port))) as server:
    server.sendall(json.dumps(json.load(file)).encode() + b"\n")
    server.shutdown(socket.SHUT_WR)
    for line in server.makefile(encoding="utf-8"):
        print(line, end="", flush=True)
