#!/usr/bin/env python3
"""Has thousands ask for the longest hold, and kills the worker. CROWD can set how many."""
import os
import time

from harness import call_for_each, call_step, join_until_admitted, start_worker, status
from harness import write_config

CROWD = int(os.environ.get("CROWD", 3000))
TICKETS = range(CROWD)


def seconds_left(query=""):
    replies = call_for_each(TICKETS, "POST", f"/check-in{query}")
    return {reply["expires_in_seconds"] for reply in replies.values()}


write_config(capacity=2 * CROWD, check_in_seconds=300)

with start_worker():
    join_until_admitted(TICKETS)
    call_step(TICKETS, "form")
    began = time.monotonic()
    assert seconds_left("?back_in_seconds=3600") == {3600}

with start_worker():
    # The room's clock runs no faster than a real one.
    left = seconds_left()
    assert 3600 - (time.monotonic() - began) - 2 <= min(left) and max(left) <= 3600
    assert status()["sessions"] == CROWD
