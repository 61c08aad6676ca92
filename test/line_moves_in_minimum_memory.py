#!/usr/bin/env python3
"""Fills the line under the smallest memory limits, and sees that a silent crowd is passed."""
from harness import expect_healthy, join_until_admitted, join_until_refused, try_to_start_worker
from harness import wait_until_nobody_waits, write_config

write_config(capacity=300, step_seconds=180, check_in_seconds=5, quiet_seconds=10)

for megabytes in [32, 63, 64]:
    worker = try_to_start_worker(STET_MEMORY=f"{megabytes}M", DATA=f"in{megabytes}")
    if not worker:
        assert megabytes < 64
        continue

    with worker:
        numbers = join_until_refused()
        wait_until_nobody_waits()
        join_until_admitted([max(numbers, key=numbers.get)])
        expect_healthy()
