#!/usr/bin/env python3
"""Has thousands ask for the longest hold, and kills the worker. CROWD can set how many."""
import json
import os
import time

from harness import OPERATOR, Client, call_for_each, join_until_admitted, start_portal, start_worker

CROWD = int(os.environ.get("CROWD", 3000))


def seconds_left(tickets, query=""):
    replies = call_for_each(tickets, "POST", f"/check-in{query}")
    return {ticket: reply["expires_in_seconds"] for ticket, reply in replies.items()}


def main():
    service_url = start_portal()
    service = {"capacity": 2 * CROWD, "step_seconds": 60, "target_ms": 10_000}
    services = {name: service for name in ["identity", "form", "upload"]}
    with open("config.json", "w") as file:
        json.dump({"timing": {"check_in_seconds": 300}, "services": services}, file)

    worker = start_worker(service_url)
    try:
        tickets = range(CROWD)
        join_until_admitted(tickets)
        call_for_each(tickets, "POST", "/steps/form", status=204)

        began = time.monotonic()
        assert set(seconds_left(tickets, "?back_in_seconds=3600").values()) == {3600}
        worker.kill()
        worker.wait()
        worker = start_worker(service_url)

        # The room's clock runs no faster than a real one.
        left = seconds_left(tickets).values()
        assert 3600 - (time.monotonic() - began) - 2 <= min(left) and max(left) <= 3600
        assert Client(OPERATOR).call("GET", "/status")["sessions"] == CROWD
    finally:
        worker.kill()


main()
