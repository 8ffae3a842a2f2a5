#!/usr/bin/env python3
"""Who gets a place on a server that has room for only a few connections."""
import socket
import time
import unittest

from support.client import Client
from support.server import server


def end_by_bad_line(client):
    client.socket.sendall(b"\n")
    assert client.receive()["code"] == "bad_line"


class Full(unittest.TestCase):
    def test_a_client_that_does_not_fit_is_told_so_until_another_leaves(self):
        with server(STET_MEMORY="32M"):
            clients = []
            while (reply := (client := Client()).ping())["type"] == "pong":
                clients.append(client)
                assert len(clients) <= 32
            assert reply["code"] == "full" and "id" not in reply, reply
            assert all(client.ping()["type"] == "pong" for client in clients)

            clients[0].socket.shutdown(socket.SHUT_WR)
            assert clients[0].lines.read() == b""
            assert Client().ping()["type"] == "pong"

    def test_clients_that_have_been_sent_everything_keep_nobody_out_by_never_closing(self):
        with server(STET_MEMORY="32M"):
            clients = []
            for _ in range(40):
                clients.append(client := Client())
                end_by_bad_line(client)
                time.sleep(0.1)

    def test_a_quick_run_of_clients_that_leave_at_once_keeps_nobody_out(self):
        with server(STET_MEMORY="128M"):
            for _ in range(1000):
                client = Client()
                end_by_bad_line(client)
                client.close()


unittest.main(warnings="ignore")
