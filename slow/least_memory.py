#!/usr/bin/env python3
"""Fills a line, restarts with the least memory that's accepted, and has everyone come back.

Run it in an empty folder, with PROGRAM and PORT set. SEED can repeat a run's mix of tickets.
"""
import os
import pathlib
import random
import secrets
import sys

sys.path.insert(0, str(pathlib.Path(__file__).parent.parent / "test"))
from harness import STEPS, call_for_each, join_until_admitted, join_until_refused, set_limit
from harness import start_portal, start_worker, stop, try_to_start_worker, wait_until_all_are_away
from harness import write_roomy_config

FILLED_UNDER = 128
SESSIONS = 3000


def main():
    seed = int(os.environ.get("SEED", random.randrange(1000)))
    draw = random.Random(seed)
    away = draw.randint(0, 35_000)
    away_size, present_size = draw.randint(64, 256), draw.randint(64, 256)
    print(f"seed {seed}: {away} of {away_size} bytes are away, and the rest have {present_size}")
    service_url = start_portal()

    write_roomy_config(check_in_seconds=1)
    worker = start_worker(service_url, STET_MEMORY=f"{FILLED_UNDER}M")
    try:
        set_limit(0)
        tickets = [secrets.token_urlsafe(away_size)[:away_size] for _ in range(away)]
        numbers = {it: reply["number"] for it, reply in call_for_each(tickets, "PUT").items()}
        wait_until_all_are_away()
    finally:
        stop(worker)

    write_roomy_config(check_in_seconds=600)
    worker = start_worker(service_url, STET_MEMORY=f"{FILLED_UNDER}M")
    try:
        numbers |= join_until_refused(present_size)
    finally:
        stop(worker)

    for megabytes in range(64, FILLED_UNDER + 1, 4):
        if worker := try_to_start_worker(service_url, STET_MEMORY=f"{megabytes}M"):
            break
    assert worker, "it refused the limit that the line was filled under"

    try:
        replies = call_for_each(numbers, "POST", "/check-in")
        assert {ticket: reply["number"] for ticket, reply in replies.items()} == numbers

        set_limit(SESSIONS)
        front = sorted(numbers, key=numbers.get)[:SESSIONS]
        join_until_admitted(front)
        for step in STEPS:
            call_for_each(front, "POST", f"/steps/{step}", status=204)
    finally:
        stop(worker)

    # They take more memory now, but a limit that was accepted still is.
    stop(start_worker(service_url, STET_MEMORY=f"{megabytes}M"))
    print(len(numbers), f"came back under {megabytes}M")


main()
