#!/usr/bin/env python3
"""Runs the built worker with real sockets, a real disk and a crowd, whose size CROWD can set."""
import os

from harness import GATEWAY, OPERATOR, Client, call_for_each, numbers_in, start_worker, status
from harness import wait_until, write_config

CROWD = int(os.environ.get("CROWD", 10_000))
SEATS = 50
CONNECTIONS = 50

# The check-in interval is long so that nobody is away, however slow this machine is.
write_config(capacity=SEATS, check_in_seconds=300)

with start_worker():
    numbers = numbers_in(call_for_each(range(CROWD), "PUT", connections=CONNECTIONS))
    assert sorted(numbers.values()) == list(range(1, CROWD + 1))
    wait_until(lambda: status()["sessions"] >= SEATS // 2, "too few were admitted")

with start_worker() as worker:
    Client(OPERATOR).call("PUT", "/drain", status=204)
    Client(GATEWAY).call("PUT", "/tickets/latecomer", status=409)

    returned = call_for_each(numbers, "POST", "/check-in", connections=CONNECTIONS)
    assert numbers_in(returned) == numbers

    admitted = sorted(it["number"] for it in returned.values() if it["state"] == "admitted")
    assert SEATS // 2 <= len(admitted) <= SEATS
    assert admitted == list(range(1, len(admitted) + 1))
    for reply in returned.values():
        if reply["state"] == "waiting":
            assert reply["ahead"] == reply["number"] - len(admitted) - 1

    worker.terminate()
    assert worker.wait(30) == 0
