#!/usr/bin/env python3
"""Sends more newcomers than the worker's memory can hold, though fewer than its max_tickets."""
import json
from concurrent.futures import ThreadPoolExecutor

from harness import CONNECTIONS, GATEWAY, OPERATOR, Client
from harness import call_for_each, join_until_admitted, join_until_refused, start_portal
from harness import start_worker, wait_until_all_are_away


def start_small_worker(service_url, check_in_seconds, memory="64M", data="data"):
    service = {"capacity": 10, "step_seconds": 60, "target_ms": 10_000}
    services = {name: service for name in ["identity", "form", "upload"]}
    timing = {"check_in_seconds": check_in_seconds, "grace_seconds": 3600, "idle_seconds": 7200}
    with open("config.json", "w") as file:
        json.dump({"timing": timing, "step_samples": 1, "services": services}, file)
    return start_worker(service_url, STET_MEMORY=memory, DATA=data)


def reconnect_until_refused(tickets):
    def reconnect_some(first):
        gateway = Client(GATEWAY)
        share = list(tickets)[first::CONNECTIONS]
        return any(gateway.send("POST", f"/tickets/{it}/check-in")[0] == 507 for it in share)

    with ThreadPoolExecutor(CONNECTIONS) as pool:
        assert any(list(pool.map(reconnect_some, range(CONNECTIONS)))), "memory never filled"


def everyone_can_reconnect(service_url):
    worker = start_small_worker(service_url, check_in_seconds=1)
    try:
        # Those who are away take less memory, so the worst case is to fill it with them.
        numbers = {}
        for _ in range(2):
            numbers |= join_until_refused()
            wait_until_all_are_away()

        # From here on nobody is marked away, so they're all present at once.
        worker.kill()
        worker.wait()
        worker = start_small_worker(service_url, check_in_seconds=300)
        numbers |= join_until_refused()
        assert len(numbers) >= 10_000, len(numbers)

        for method, suffix in [("POST", "/check-in"), ("PUT", "")]:
            replies = call_for_each(numbers, method, suffix)
            assert {ticket: reply["number"] for ticket, reply in replies.items()} == numbers

        admitted = [ticket for ticket, reply in replies.items() if reply["state"] == "admitted"]
        assert admitted
        for step in ["identity", "form", "upload"]:
            call_for_each(admitted, "POST", f"/steps/{step}", status=204)

        call_for_each(numbers, "DELETE", status=204)
        Client(GATEWAY).call("PUT", "/tickets/latecomer")
    finally:
        worker.kill()


def sessions_go_on_after_a_restart_with_too_little_memory(service_url):
    worker = start_small_worker(service_url, check_in_seconds=1, memory="84M", data="squeezed")
    try:
        applicants = ["ann", "bob", "cy"]
        join_until_admitted(applicants)
        line = join_until_refused()
        wait_until_all_are_away()
        line |= join_until_refused()
        wait_until_all_are_away()

        worker.kill()
        worker.wait()
        worker = start_small_worker(service_url, 300, memory="64M", data="squeezed")
        for step in ["identity", "form", "upload"]:
            reconnect_until_refused(line)
            call_for_each(applicants, "POST", f"/steps/{step}", status=204)
            call_for_each(applicants, "POST", "/check-in")

        call_for_each(applicants, "DELETE", status=204)
        assert Client(OPERATOR).call("GET", "/status")["measured"] == 1
    finally:
        worker.kill()


portal_url = start_portal()
everyone_can_reconnect(portal_url)
sessions_go_on_after_a_restart_with_too_little_memory(portal_url)
