#!/usr/bin/env python3
"""Kills the worker, and starts it again with less memory. LIMITS can set how much."""
import os
import time

from harness import OPERATOR, STEPS, Client, call_for_each, join_until_admitted
from harness import join_until_refused, set_limit, start_portal, start_worker, stop
from harness import try_to_start_worker, wait_until_all_are_away, write_roomy_config

APPLICANTS = ["ann", "bob", "cy"]
FILLED_UNDER, *SMALLER_LIMITS = os.environ.get("LIMITS", "96M 64M").split()


def numbers_in(replies):
    return {ticket: reply["number"] for ticket, reply in replies.items()}


def serve_everyone(worker, numbers):
    try:
        assert numbers_in(call_for_each(numbers, "POST", "/check-in")) == numbers
        for step in STEPS:
            call_for_each(APPLICANTS, "POST", f"/steps/{step}", status=204)
    finally:
        stop(worker)


def a_full_line_is_served_or_refused(service_url):
    write_roomy_config(check_in_seconds=1)
    worker = start_worker(service_url, STET_MEMORY=FILLED_UNDER)
    try:
        set_limit(3)
        join_until_admitted(APPLICANTS)
        call_for_each(APPLICANTS, "POST", "/steps/form", status=204)
        numbers = {}
        for _ in range(2):
            numbers |= join_until_refused()
            wait_until_all_are_away()
    finally:
        stop(worker)

    write_roomy_config(check_in_seconds=300)
    for memory in SMALLER_LIMITS:
        if worker := try_to_start_worker(service_url, STET_MEMORY=memory):
            serve_everyone(worker, numbers)

    serve_everyone(start_worker(service_url, STET_MEMORY=FILLED_UNDER), numbers)


def a_short_line_fits_in_the_smallest_limit(service_url):
    write_roomy_config(check_in_seconds=1)
    worker = start_worker(service_url, STET_MEMORY="128M", DATA="short")
    try:
        set_limit(0)
        numbers = numbers_in(call_for_each(range(200), "PUT"))
    finally:
        stop(worker)

    worker = start_worker(service_url, STET_MEMORY="64M", DATA="short")
    try:
        assert numbers_in(call_for_each(numbers, "POST", "/check-in")) == numbers
        time.sleep(2)
        assert Client(OPERATOR).call("GET", "/status")["is_paused"]
        Client(OPERATOR).call("GET", "/healthz")
    finally:
        stop(worker)


portal_url = start_portal()
a_full_line_is_served_or_refused(portal_url)
a_short_line_fits_in_the_smallest_limit(portal_url)
