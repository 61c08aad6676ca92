#!/usr/bin/env python3
"""Has thousands go quiet, wake together and finish, with the largest step_samples."""
import math
import time

from harness import OPERATOR, STEPS, Client, call_for_each, call_step, join_until_admitted
from harness import start_worker, status, wait_until, write_config

CROWD = 3000
TICKETS = range(CROWD)


def per_service(field):
    return [service[field] for service in status()["services"].values()]


def wait_until_all_are_quiet():
    wait_until(lambda: status()["quiet"] >= CROWD, "too few went quiet")


write_config(capacity=2 * CROWD, step_samples=1000, check_in_seconds=1, quiet_seconds=2)

with start_worker():
    began = time.monotonic()
    join_until_admitted(TICKETS)
    joining_took = time.monotonic() - began
    wait_until_all_are_quiet()
    for step in STEPS:
        call_step(TICKETS, step)
        wait_until_all_are_quiet()
        assert per_service("load") == [0, 0, 0]

    call_for_each(TICKETS, "DELETE", status=204)

with start_worker():
    identity, form, upload = per_service("step_seconds")
    assert status()["measured"] == 1000 and form == upload == 2

    # Identity also has the silence before the first step, and any check-ins before that.
    assert 4 <= identity <= 4 + math.ceil(joining_took), identity

    Client(OPERATOR).call("DELETE", "/measurements", status=204)
    assert status()["measured"] == 0 and per_service("step_seconds") == [60, 60, 60]
