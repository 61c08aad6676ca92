#!/usr/bin/env python3
"""Fills a line, restarts with the least memory that's accepted, and has everyone come back.

Run it in an empty folder, with PROGRAM and PORT set. SEED can repeat a run's mix of tickets.
"""
import os
import pathlib
import random
import sys

sys.path.insert(0, str(pathlib.Path(__file__).parent.parent / "test"))
from harness import call_every_step, call_for_each, expect_same_numbers, join_until_admitted
from harness import join_until_refused, numbers_in, random_ticket, set_limit, start_worker
from harness import try_to_start_worker, wait_until_nobody_waits, write_roomy_config

FILLED_UNDER = 128
SESSIONS = 3000

seed = int(os.environ.get("SEED", random.randrange(1000)))
draw = random.Random(seed)
away = draw.randint(0, 35_000)
away_size, present_size = draw.randint(64, 256), draw.randint(64, 256)
print(f"seed {seed}: {away} of {away_size} bytes are away, and the rest have {present_size}")

write_roomy_config(check_in_seconds=1)
with start_worker(STET_MEMORY=f"{FILLED_UNDER}M"):
    set_limit(0)
    numbers = numbers_in(call_for_each([random_ticket(away_size) for _ in range(away)], "PUT"))
    wait_until_nobody_waits()

write_roomy_config(check_in_seconds=600)
with start_worker(STET_MEMORY=f"{FILLED_UNDER}M"):
    numbers |= join_until_refused(present_size)

for megabytes in range(64, FILLED_UNDER + 1, 4):
    if worker := try_to_start_worker(STET_MEMORY=f"{megabytes}M"):
        break
assert worker, "it refused the limit that the line was filled under"

with worker:
    expect_same_numbers(numbers)
    set_limit(SESSIONS)
    front = sorted(numbers, key=numbers.get)[:SESSIONS]
    join_until_admitted(front)
    call_every_step(front)

# They take more memory now, but a limit that was accepted still is.
with start_worker(STET_MEMORY=f"{megabytes}M"):
    print(len(numbers), f"came back under {megabytes}M")
