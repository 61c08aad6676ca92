#!/usr/bin/env python3
"""Runs the built worker with real sockets, a real disk and a crowd, whose size CROWD can set."""
import json
import os
import time
from concurrent.futures import ThreadPoolExecutor

from harness import GATEWAY, OPERATOR, Client, start_portal, start_worker

CROWD = int(os.environ.get("CROWD", 10_000))
SEATS = 50
CONNECTIONS = 50


def call_for_everyone(method, suffix):
    """Returns each ticket's reply."""

    def call_for_share(first):
        gateway = Client(GATEWAY)
        share = range(first, CROWD, CONNECTIONS)
        return [(ticket, gateway.call(method, f"/tickets/{ticket}{suffix}")) for ticket in share]

    with ThreadPoolExecutor(CONNECTIONS) as pool:
        shares = pool.map(call_for_share, range(CONNECTIONS))
        return {ticket: reply for share in shares for ticket, reply in share}


def wait_for_admissions():
    operator = Client(OPERATOR)
    deadline = time.monotonic() + 60
    while operator.call("GET", "/status")["sessions"] < SEATS // 2:
        assert time.monotonic() < deadline, "too few were admitted"
        time.sleep(0.2)


def admitted_numbers(replies):
    return sorted(reply["number"] for reply in replies.values() if reply["state"] == "admitted")


def main():
    service_url = start_portal()

    # The check-in interval is long so that nobody is away, however slow this machine is.
    service = {"capacity": SEATS, "step_seconds": 60, "target_ms": 10_000}
    services = {name: service for name in ["identity", "form", "upload"]}
    with open("config.json", "w") as file:
        json.dump({"timing": {"check_in_seconds": 300}, "services": services}, file)

    worker = start_worker(service_url)
    try:
        joined = call_for_everyone("PUT", "")
        assert sorted(reply["number"] for reply in joined.values()) == list(range(1, CROWD + 1))
        wait_for_admissions()

        worker.kill()
        worker.wait()
        worker = start_worker(service_url)
        Client(OPERATOR).call("PUT", "/drain", status=204)
        Client(GATEWAY).call("PUT", "/tickets/latecomer", status=409)

        returned = call_for_everyone("POST", "/check-in")
        admitted = admitted_numbers(returned)
        assert SEATS // 2 <= len(admitted) <= SEATS
        assert admitted == list(range(1, len(admitted) + 1))
        for ticket, reply in returned.items():
            assert reply["number"] == joined[ticket]["number"]
            if reply["state"] == "waiting":
                assert reply["ahead"] == reply["number"] - len(admitted) - 1

        worker.terminate()
        assert worker.wait(30) == 0
    finally:
        worker.kill()


main()
