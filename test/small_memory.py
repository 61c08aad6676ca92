#!/usr/bin/env python3
"""Fills the line under the smallest memory limits, and sees that it keeps moving."""
import json

from harness import OPERATOR, Client, join_until_admitted, join_until_refused, start_portal
from harness import try_to_start_worker, wait_until_all_are_away


def a_silent_crowd_is_passed(service_url, megabytes):
    service = {"capacity": 300, "step_seconds": 180, "target_ms": 10_000}
    services = {name: service for name in ["identity", "form", "upload"]}
    timing = {"check_in_seconds": 5, "quiet_seconds": 10}
    with open("config.json", "w") as file:
        json.dump({"timing": timing, "services": services}, file)

    worker = try_to_start_worker(service_url, STET_MEMORY=f"{megabytes}M", DATA=f"in{megabytes}")
    if not worker:
        assert megabytes < 64
        return

    try:
        numbers = join_until_refused()
        wait_until_all_are_away()
        join_until_admitted([max(numbers, key=numbers.get)])
        Client(OPERATOR).call("GET", "/healthz")
    finally:
        worker.kill()
        worker.wait()


portal_url = start_portal()
for limit in [32, 63, 64]:
    a_silent_crowd_is_passed(portal_url, limit)
