#!/usr/bin/env python3
"""Sends more newcomers than the worker's memory can hold, though fewer than its max_tickets.

Everyone who got in has to be able to reconnect.
"""
from harness import GATEWAY, Client, call_every_step, call_for_each, expect_same_numbers
from harness import fill_with_people_who_are_away, join_until_refused, numbers_in, start_worker
from harness import write_roomy_config

write_roomy_config(check_in_seconds=1, capacity=10)
with start_worker(STET_MEMORY="64M"):
    numbers = fill_with_people_who_are_away()

# From here on nobody is marked away, so they're all present at once.
write_roomy_config(check_in_seconds=300, capacity=10)
with start_worker(STET_MEMORY="64M"):
    numbers |= join_until_refused()
    assert len(numbers) >= 10_000, len(numbers)

    expect_same_numbers(numbers)
    replies = call_for_each(numbers, "PUT")
    assert numbers_in(replies) == numbers

    admitted = [ticket for ticket, reply in replies.items() if reply["state"] == "admitted"]
    assert admitted
    call_every_step(admitted)

    call_for_each(numbers, "DELETE", status=204)
    Client(GATEWAY).call("PUT", "/tickets/latecomer")
