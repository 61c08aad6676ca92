#!/usr/bin/env python3
"""Fills memory until the store refuses reconnections, and sees that sessions still finish.

The worker keeps its line from growing that far, and a scene's simulated shortage is already past
the store's reserve. So this builds a copy of the worker that wastes some of its memory.
"""
import pathlib
import shutil
import subprocess

from harness import GATEWAY, STEPS, Client, call_for_each, call_step, fill_with_people_who_are_away
from harness import join_until_admitted, set_limit, start_worker, status, write_roomy_config

PROJECT = pathlib.Path(__file__).resolve().parent.parent
APPLICANTS = ["ann", "bob", "cy"]

# The line takes half of the limit, so this starts the worker at about 70%. The waste is read at the
# end, so that it's kept until then.
WASTEFUL_MAIN = """
fn main() {
  waste = List.filled(12 << 20, u8(1))
  usual_main()
  Log.line("wasted {waste.count(byte => byte == 1)} bytes")
}
"""


def build_wasteful_worker():
    copy = pathlib.Path("wasteful").resolve()
    for folder in ["src", "saved"]:
        shutil.copytree(PROJECT / folder, copy / folder)
    shutil.copy(PROJECT / "package.stet", copy)

    main = copy / "src" / "main.stet"
    source = main.read_text()
    assert source.count("fn main(") == 1
    main.write_text(source.replace("fn main(", "fn usual_main(") + WASTEFUL_MAIN)
    subprocess.run(["stet", "build", "--dev", "-o", "worker"], cwd=copy, check=True)
    return str(copy / "worker")


def reconnect_until_refused(tickets):
    gateway = Client(GATEWAY)
    replies = (gateway.send("POST", f"/tickets/{ticket}/check-in") for ticket in tickets)
    assert any(code == 507 for code, _ in replies), "memory never filled"


write_roomy_config(check_in_seconds=1)
with start_worker(STET_MEMORY="64M"):
    set_limit(len(APPLICANTS))
    join_until_admitted(APPLICANTS)
    away = iter(fill_with_people_who_are_away())

write_roomy_config(check_in_seconds=300)
with start_worker(PROGRAM=build_wasteful_worker(), STET_MEMORY="64M"):
    for step in STEPS:
        reconnect_until_refused(away)
        call_step(APPLICANTS, step)
        call_for_each(APPLICANTS, "POST", "/check-in")

    call_for_each(APPLICANTS, "DELETE", status=204)
    assert status()["measured"] == 1
