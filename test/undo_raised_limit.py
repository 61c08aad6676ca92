#!/usr/bin/env python3
"""Raises the memory limit and lowers it again, which works until newcomers have used the space."""
from harness import call_for_each, expect_same_numbers, join_until_refused, numbers_in, set_limit
from harness import start_worker, try_to_start_worker, write_config

write_config(capacity=100, step_seconds=10, step_samples=1, check_in_seconds=300)

with start_worker(STET_MEMORY="64M"):
    set_limit(0)
    numbers = join_until_refused()

with start_worker(STET_MEMORY="128M"):
    assert numbers_in(call_for_each(numbers, "PUT")) == numbers

with start_worker(STET_MEMORY="64M"):
    expect_same_numbers(numbers)

with start_worker(STET_MEMORY="128M"):
    numbers |= join_until_refused()

if worker := try_to_start_worker(STET_MEMORY="64M"):
    with worker:
        raise AssertionError("it started with too little memory")

with start_worker(STET_MEMORY="128M"):
    expect_same_numbers(numbers)
