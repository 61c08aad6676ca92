"""Helpers for the scripts that run the built worker."""
import functools
import http.client
import http.server
import json
import os
import secrets
import subprocess
import threading
import time
from concurrent.futures import ThreadPoolExecutor

PORT = int(os.environ["PORT"])
GATEWAY = "gateway-token-0123456789"
OPERATOR = "operator-token-0123456789"
CONNECTIONS = 16
STEPS = ["identity", "form", "upload"]


class HealthyService(http.server.BaseHTTPRequestHandler):
    def do_GET(self):
        self.send_response(204)
        self.end_headers()

    def log_message(self, *_):
        pass


@functools.cache
def portal_url():
    """Starts a server that stands for all three services."""
    portal = http.server.ThreadingHTTPServer(("127.0.0.1", 0), HealthyService)
    threading.Thread(target=portal.serve_forever, daemon=True).start()
    return f"http://127.0.0.1:{portal.server_port}/health"


def write_config(capacity, step_seconds=60, step_samples=None, **timing):
    service = {"capacity": capacity, "step_seconds": step_seconds, "target_ms": 10_000}
    config = {"timing": timing, "services": {name: service for name in STEPS}}
    if step_samples:
        config["step_samples"] = step_samples
    with open("config.json", "w") as file:
        json.dump(config, file)


def write_roomy_config(check_in_seconds, capacity=1_000_000):
    """Nobody lapses under this config, and by default the portal bears everyone."""
    timing = {"check_in_seconds": check_in_seconds, "grace_seconds": 3600, "idle_seconds": 7200}
    write_config(capacity, step_samples=1, **timing)


class Worker(subprocess.Popen):
    """It's killed at the end of its `with` block, so the next one starts as after a crash."""

    def __exit__(self, *failure):
        self.kill()
        super().__exit__(*failure)


def try_to_start_worker(**settings):
    """Returns the worker, or none if it refuses to start because it needs more memory."""
    environment = dict(
        os.environ,
        GATEWAY_TOKENS=f"gateway:{GATEWAY}",
        OPERATOR_TOKENS=f"olga:{OPERATOR}",
        **{f"{step.upper()}_URL": portal_url() for step in STEPS},
        **settings,
    )
    command = [environment["PROGRAM"], "--config", "config.json"]
    with open("worker.log", "w") as log:
        worker = Worker(command, env=environment, stdout=subprocess.PIPE, stderr=log)
    if worker.stdout.readline().startswith(b"ready"):
        return worker

    exit_code = worker.wait()
    with open("worker.log") as log:
        logged = log.read()
    assert exit_code == 2 and "more memory is needed" in logged, (exit_code, logged)
    return None


def start_worker(**settings):
    worker = try_to_start_worker(**settings)
    assert worker, "it asked for more memory"
    return worker


class Client:
    def __init__(self, token):
        self.headers = {"authorization": f"Bearer {token}", "content-type": "application/json"}
        self.connection = http.client.HTTPConnection("127.0.0.1", PORT, timeout=60)

    def send(self, method, path, body=None):
        self.connection.request(method, path, body and json.dumps(body), self.headers)
        response = self.connection.getresponse()
        body = response.read()
        is_json = "json" in response.getheader("content-type", "")
        return response.status, json.loads(body) if is_json else None

    def call(self, method, path, status=200, body=None):
        actual, reply = self.send(method, path, body)
        assert actual == status, (method, path, actual, reply)
        return reply


def status():
    return Client(OPERATOR).call("GET", "/status")


def expect_healthy():
    Client(OPERATOR).call("GET", "/healthz")


def set_limit(max_sessions):
    Client(OPERATOR).call("PUT", "/limit", status=204, body={"max_sessions": max_sessions})


def call_for_each(tickets, method, suffix="", status=200, connections=CONNECTIONS):
    """Returns each ticket's reply."""

    def call_for_share(first):
        gateway = Client(GATEWAY)
        share = list(tickets)[first::connections]
        return [(it, gateway.call(method, f"/tickets/{it}{suffix}", status)) for it in share]

    with ThreadPoolExecutor(connections) as pool:
        shares = pool.map(call_for_share, range(connections))
        return dict(pair for share in shares for pair in share)


def numbers_in(replies):
    return {ticket: reply["number"] for ticket, reply in replies.items()}


def expect_same_numbers(numbers):
    """Checks everyone in."""
    assert numbers_in(call_for_each(numbers, "POST", "/check-in")) == numbers


def call_step(tickets, step):
    call_for_each(tickets, "POST", f"/steps/{step}", status=204)


def call_every_step(tickets):
    for step in STEPS:
        call_step(tickets, step)


def random_ticket(size):
    return secrets.token_urlsafe(size)[:size]


def join_until_refused(ticket_size=256):
    """Returns the number of each ticket that got in."""

    def join_some(_):
        gateway, joined = Client(GATEWAY), []
        while True:
            ticket = random_ticket(ticket_size)
            status, reply = gateway.send("PUT", f"/tickets/{ticket}")
            if status != 200:
                assert (status, reply["error"]) == (409, "line_full"), (status, reply)
                return joined
            joined.append((ticket, reply["number"]))

    with ThreadPoolExecutor(CONNECTIONS) as pool:
        return dict(pair for share in pool.map(join_some, range(CONNECTIONS)) for pair in share)


def wait_until(is_done, complaint, seconds=60):
    deadline = time.monotonic() + seconds
    while not is_done():
        assert time.monotonic() < deadline, complaint
        time.sleep(0.2)


def join_until_admitted(tickets):
    def are_admitted():
        return all(it["state"] == "admitted" for it in call_for_each(tickets, "PUT").values())

    wait_until(are_admitted, "they weren't admitted")


def wait_until_nobody_waits(seconds=60):
    """They're all away or admitted by then. The worker has to stay healthy meanwhile."""

    def is_nobody_waiting():
        Client(GATEWAY).call("POST", "/tickets/nobody/check-in", status=404)  # to prevent a pause
        expect_healthy()
        return status()["waiting"] == 0

    wait_until(is_nobody_waiting, "the rounds have stopped", seconds)


def fill_with_people_who_are_away():
    """They take less memory than those who are present, so a second crowd fits after the first."""
    numbers = {}
    for _ in range(2):
        numbers |= join_until_refused()
        wait_until_nobody_waits()
    return numbers
