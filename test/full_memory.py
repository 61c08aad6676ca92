#!/usr/bin/env python3
"""Sends more newcomers than the worker's memory can hold, though fewer than its max_tickets."""
import json

from harness import GATEWAY, Client
from harness import call_for_each, join_until_refused, start_portal
from harness import start_worker, wait_until_all_are_away


def start_small_worker(service_url, check_in_seconds):
    service = {"capacity": 10, "step_seconds": 60, "target_ms": 10_000}
    services = {name: service for name in ["identity", "form", "upload"]}
    timing = {"check_in_seconds": check_in_seconds, "grace_seconds": 3600, "idle_seconds": 7200}
    with open("config.json", "w") as file:
        json.dump({"timing": timing, "step_samples": 1, "services": services}, file)
    return start_worker(service_url, STET_MEMORY="64M")


def everyone_can_reconnect(service_url):
    worker = start_small_worker(service_url, check_in_seconds=1)
    try:
        # Those who are away take less memory, so the worst case is to fill it with them.
        numbers = {}
        for _ in range(2):
            numbers |= join_until_refused()
            wait_until_all_are_away()

        # From here on nobody is marked away, so they're all present at once.
        worker.kill()
        worker.wait()
        worker = start_small_worker(service_url, check_in_seconds=300)
        numbers |= join_until_refused()
        assert len(numbers) >= 10_000, len(numbers)

        for method, suffix in [("POST", "/check-in"), ("PUT", "")]:
            replies = call_for_each(numbers, method, suffix)
            assert {ticket: reply["number"] for ticket, reply in replies.items()} == numbers

        admitted = [ticket for ticket, reply in replies.items() if reply["state"] == "admitted"]
        assert admitted
        for step in ["identity", "form", "upload"]:
            call_for_each(admitted, "POST", f"/steps/{step}", status=204)

        call_for_each(numbers, "DELETE", status=204)
        Client(GATEWAY).call("PUT", "/tickets/latecomer")
    finally:
        worker.kill()


everyone_can_reconnect(start_portal())
