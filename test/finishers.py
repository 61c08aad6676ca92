#!/usr/bin/env python3
"""Has thousands go quiet, wake together and finish, with the largest step_samples."""
import json
import math
import time

from harness import OPERATOR, Client, call_for_each, join_until_admitted, start_portal, start_worker

CROWD = 3000
STEPS = ["identity", "form", "upload"]


def status():
    return Client(OPERATOR).call("GET", "/status")


def per_service(field):
    return [service[field] for service in status()["services"].values()]


def wait_until_all_are_quiet():
    deadline = time.monotonic() + 60
    while status()["quiet"] < CROWD:
        assert time.monotonic() < deadline, "too few went quiet"
        time.sleep(0.2)


def main():
    service_url = start_portal()
    service = {"capacity": 2 * CROWD, "step_seconds": 60, "target_ms": 10_000}
    services = {name: service for name in STEPS}
    timing = {"check_in_seconds": 1, "quiet_seconds": 2}
    with open("config.json", "w") as file:
        json.dump({"timing": timing, "step_samples": 1000, "services": services}, file)

    worker = start_worker(service_url)
    try:
        tickets = range(CROWD)
        began = time.monotonic()
        join_until_admitted(tickets)
        joining_took = time.monotonic() - began
        wait_until_all_are_quiet()
        for step in STEPS:
            call_for_each(tickets, "POST", f"/steps/{step}", status=204)
            wait_until_all_are_quiet()
            assert per_service("load") == [0, 0, 0]

        call_for_each(tickets, "DELETE", status=204)
        worker.kill()
        worker.wait()
        worker = start_worker(service_url)
        identity, form, upload = per_service("step_seconds")
        assert status()["measured"] == 1000 and form == upload == 2

        # Identity also has the silence before the first step, and any check-ins before that.
        assert 4 <= identity <= 4 + math.ceil(joining_took), identity

        Client(OPERATOR).call("DELETE", "/measurements", status=204)
        assert status()["measured"] == 0 and per_service("step_seconds") == [60, 60, 60]
    finally:
        worker.kill()


main()
