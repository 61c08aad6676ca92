#!/usr/bin/env python3
"""Packs as many into the smallest memory limit as it will ever take, and sees them all through.

Run it in an empty folder, with PROGRAM and PORT set. SIZE can set the tickets' size.
"""
import os
import pathlib
import random
import sys
import time

sys.path.insert(0, str(pathlib.Path(__file__).parent.parent / "test"))
from harness import OPERATOR, STEPS, Client, call_for_each, join_until_refused, set_limit
from harness import start_portal, start_worker, stop, wait_until_all_are_away, write_roomy_config


def wait_until_all_are_admitted():
    operator = Client(OPERATOR)
    while operator.call("GET", "/status")["waiting"] > 0:
        operator.call("GET", "/healthz")
        time.sleep(0.5)


def main():
    ticket_size = int(os.environ.get("SIZE", random.randint(64, 256)))
    print("tickets of", ticket_size, "bytes")
    service_url = start_portal()

    # Those who are away take the least memory, and a restart packs them tighter still.
    numbers = {}
    write_roomy_config(check_in_seconds=1)
    for _ in range(4):
        worker = start_worker(service_url, STET_MEMORY="64M")
        try:
            set_limit(0)
            numbers |= join_until_refused(ticket_size)
            wait_until_all_are_away()
        finally:
            stop(worker)

    write_roomy_config(check_in_seconds=600)
    worker = start_worker(service_url, STET_MEMORY="64M")
    try:
        replies = call_for_each(numbers, "POST", "/check-in")
        assert {ticket: reply["number"] for ticket, reply in replies.items()} == numbers

        set_limit(len(numbers))
        wait_until_all_are_admitted()
        for step in STEPS:
            call_for_each(numbers, "POST", f"/steps/{step}", status=204)

        call_for_each(numbers, "DELETE", status=204)
        print(len(numbers), "finished")
    finally:
        stop(worker)


main()
