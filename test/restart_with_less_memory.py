#!/usr/bin/env python3
"""Kills the worker, and starts it again with less memory. LIMITS can set how much."""
import os
import time

from harness import call_every_step, call_for_each, call_step, expect_healthy, expect_same_numbers
from harness import fill_with_people_who_are_away, join_until_admitted, numbers_in, set_limit
from harness import start_worker, status, try_to_start_worker, write_roomy_config

APPLICANTS = ["ann", "bob", "cy"]
FILLED_UNDER, *SMALLER_LIMITS = os.environ.get("LIMITS", "96M 64M").split()


def serve_everyone(worker, numbers):
    with worker:
        expect_same_numbers(numbers)
        call_every_step(APPLICANTS)


def a_full_line_is_served_or_refused():
    write_roomy_config(check_in_seconds=1)
    with start_worker(STET_MEMORY=FILLED_UNDER):
        set_limit(3)
        join_until_admitted(APPLICANTS)
        call_step(APPLICANTS, "form")
        numbers = fill_with_people_who_are_away()

    write_roomy_config(check_in_seconds=300)
    for memory in SMALLER_LIMITS:
        if worker := try_to_start_worker(STET_MEMORY=memory):
            serve_everyone(worker, numbers)

    serve_everyone(start_worker(STET_MEMORY=FILLED_UNDER), numbers)


def a_short_line_fits_in_the_smallest_limit():
    write_roomy_config(check_in_seconds=1)
    with start_worker(STET_MEMORY="128M", DATA="short"):
        set_limit(0)
        numbers = numbers_in(call_for_each(range(200), "PUT"))

    with start_worker(STET_MEMORY="64M", DATA="short"):
        expect_same_numbers(numbers)
        time.sleep(2)
        assert status()["is_paused"]
        expect_healthy()


a_full_line_is_served_or_refused()
a_short_line_fits_in_the_smallest_limit()
