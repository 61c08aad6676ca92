#!/usr/bin/env python3
"""Sends more newcomers than the worker's memory can hold, though fewer than its max_tickets."""
import json
import secrets
import time
from concurrent.futures import ThreadPoolExecutor

from harness import GATEWAY, OPERATOR, Client, start_portal, start_worker

CONNECTIONS = 16


def start_small_worker(service_url, check_in_seconds):
    service = {"capacity": 10, "step_seconds": 60, "target_ms": 10_000}
    services = {name: service for name in ["identity", "form", "upload"]}
    timing = {"check_in_seconds": check_in_seconds, "grace_seconds": 3600, "idle_seconds": 7200}
    with open("config.json", "w") as file:
        json.dump({"timing": timing, "services": services}, file)
    return start_worker(service_url, STET_MEMORY="48M")


def join_until_refused():
    """Returns the number of each ticket that got in. The tickets are as long as they may be."""

    def join_some(_):
        gateway, joined = Client(GATEWAY), []
        while True:
            ticket = secrets.token_hex(128)
            status, reply = gateway.send("PUT", f"/tickets/{ticket}")
            if status != 200:
                return joined
            joined.append((ticket, reply["number"]))

    with ThreadPoolExecutor(CONNECTIONS) as pool:
        return dict(pair for share in pool.map(join_some, range(CONNECTIONS)) for pair in share)


def expect_same_numbers(numbers, method, suffix):
    def call_for_share(first):
        gateway = Client(GATEWAY)
        for ticket in list(numbers)[first::CONNECTIONS]:
            assert gateway.call(method, f"/tickets/{ticket}{suffix}")["number"] == numbers[ticket]

    with ThreadPoolExecutor(CONNECTIONS) as pool:
        list(pool.map(call_for_share, range(CONNECTIONS)))


def wait_until_all_are_away():
    operator = Client(OPERATOR)
    deadline = time.monotonic() + 60
    while operator.call("GET", "/status")["waiting"] > 0:
        assert time.monotonic() < deadline, "the rounds have stopped"
        time.sleep(0.2)


def main():
    worker = start_small_worker(start_portal(), check_in_seconds=1)
    try:
        numbers = join_until_refused()
        wait_until_all_are_away()
        join_until_refused()
        expect_same_numbers(numbers, "POST", "/check-in")
    finally:
        worker.kill()


main()
