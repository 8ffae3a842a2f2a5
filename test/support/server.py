"""Starts the built server, and watches how hard it works."""
import contextlib
import os
import subprocess
import time

PROGRAM = os.environ["PROGRAM"]
PORT = int(os.environ["PORT"])
ADDRESS = f"127.0.0.1:{PORT}"


@contextlib.contextmanager
def server(**settings):
    command = [PROGRAM, "--listen", ADDRESS]
    process = subprocess.Popen(command, stdout=subprocess.PIPE, env={**os.environ, **settings})
    try:
        assert process.stdout.readline().startswith(b"listening on")
        yield process
        process.terminate()
        assert process.wait(timeout=10) == 0
    finally:
        process.kill()


def processor_ticks(process):
    with open(f"/proc/{process.pid}/stat") as stat:
        user, system = stat.read().rpartition(")")[2].split()[11:13]
    return int(user) + int(system)


def becomes_idle(process):
    """Waits up to ten seconds for the server to stop computing."""
    for _ in range(20):
        before = processor_ticks(process)
        time.sleep(0.5)
        if processor_ticks(process) - before <= 1:
            return True
    return False
