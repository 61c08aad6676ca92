#!/usr/bin/env python3
"""Packs as many into the smallest memory limit as it will ever take, and sees them all through.

Run it in an empty folder, with PROGRAM and PORT set. SIZE can set the tickets' size.
"""
import os
import pathlib
import random
import sys

sys.path.insert(0, str(pathlib.Path(__file__).parent.parent / "test"))
from harness import call_every_step, call_for_each, expect_same_numbers, join_until_refused
from harness import set_limit, start_worker, wait_until_nobody_waits, write_roomy_config

ticket_size = int(os.environ.get("SIZE", random.randint(64, 256)))
print("tickets of", ticket_size, "bytes")

# Those who are away take the least memory, and a restart packs them tighter still.
numbers = {}
write_roomy_config(check_in_seconds=1)
for _ in range(4):
    with start_worker(STET_MEMORY="64M"):
        set_limit(0)
        numbers |= join_until_refused(ticket_size)
        wait_until_nobody_waits()

write_roomy_config(check_in_seconds=600)
with start_worker(STET_MEMORY="64M"):
    expect_same_numbers(numbers)
    set_limit(len(numbers))
    wait_until_nobody_waits(seconds=600)
    call_every_step(numbers)
    call_for_each(numbers, "DELETE", status=204)

print(len(numbers), "finished")
