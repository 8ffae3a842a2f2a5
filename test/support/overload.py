"""Gives a server more work than its memory holds, and then shuts it down."""
import time
from concurrent.futures import ThreadPoolExecutor

from .client import Client
from .server import server


def send_all(client, comparison):
    client.start_numbered(64, comparison)
    client.send("ping", "all read")


def endings_until(client, is_last):
    endings = []
    while not is_last(reply := client.next_ending()):
        endings.append((int(reply["id"]), reply.get("status") or reply["code"]))
    return endings


def overload(memory, comparisons, unread_seconds=0):
    """Has a client for each comparison send it 64 times, and returns the ways that those end."""
    with ThreadPoolExecutor(2 * len(comparisons)) as pool, server(STET_MEMORY=memory) as process:
        clients = [Client() for _ in comparisons]
        pool.map(send_all, clients, comparisons)
        early = list(pool.map(lambda c: endings_until(c, lambda r: r["type"] == "pong"), clients))
        time.sleep(unread_seconds)
        process.terminate()
        late = list(pool.map(lambda c: endings_until(c, lambda r: "id" not in r), clients))
        for client in clients:
            client.close()
        process.wait(timeout=10)

    endings = set()
    for before, after in zip(early, late):
        assert sorted(id for id, _ in before + after) == list(range(64))
        endings.update(ending for _, ending in before + after)
    return endings
