"""Helpers for the scripts that run the built worker."""
import http.client
import http.server
import json
import os
import secrets
import subprocess
import threading
import time
from concurrent.futures import ThreadPoolExecutor

PORT = int(os.environ["PORT"])
GATEWAY = "gateway-token-0123456789"
OPERATOR = "operator-token-0123456789"
CONNECTIONS = 16
STEPS = ["identity", "form", "upload"]


class HealthyService(http.server.BaseHTTPRequestHandler):
    def do_GET(self):
        self.send_response(204)
        self.end_headers()

    def log_message(self, *_):
        pass


def start_portal():
    """Returns a URL that can stand for all three services."""
    portal = http.server.ThreadingHTTPServer(("127.0.0.1", 0), HealthyService)
    threading.Thread(target=portal.serve_forever, daemon=True).start()
    return f"http://127.0.0.1:{portal.server_port}/health"


class Client:
    def __init__(self, token):
        self.headers = {"authorization": f"Bearer {token}", "content-type": "application/json"}
        self.connection = http.client.HTTPConnection("127.0.0.1", PORT, timeout=60)

    def send(self, method, path, body=None):
        self.connection.request(method, path, body and json.dumps(body), self.headers)
        response = self.connection.getresponse()
        body = response.read()
        is_json = "json" in response.getheader("content-type", "")
        return response.status, json.loads(body) if is_json else None

    def call(self, method, path, status=200, body=None):
        actual, reply = self.send(method, path, body)
        assert actual == status, (method, path, actual, reply)
        return reply


def call_for_each(tickets, method, suffix="", status=200):
    """Returns each ticket's reply."""

    def call_for_share(first):
        gateway = Client(GATEWAY)
        share = list(tickets)[first::CONNECTIONS]
        return [(it, gateway.call(method, f"/tickets/{it}{suffix}", status)) for it in share]

    with ThreadPoolExecutor(CONNECTIONS) as pool:
        shares = pool.map(call_for_share, range(CONNECTIONS))
        return dict(pair for share in shares for pair in share)


def join_until_admitted(tickets):
    deadline = time.monotonic() + 60
    while any(reply["state"] == "waiting" for reply in call_for_each(tickets, "PUT").values()):
        assert time.monotonic() < deadline, "they weren't admitted"
        time.sleep(0.2)


def join_until_refused(ticket_size=256):
    """Returns the number of each ticket that got in."""

    def join_some(_):
        gateway, joined = Client(GATEWAY), []
        while True:
            ticket = secrets.token_urlsafe(ticket_size)[:ticket_size]
            status, reply = gateway.send("PUT", f"/tickets/{ticket}")
            if status != 200:
                assert (status, reply["error"]) == (409, "line_full"), (status, reply)
                return joined
            joined.append((ticket, reply["number"]))

    with ThreadPoolExecutor(CONNECTIONS) as pool:
        return dict(pair for share in pool.map(join_some, range(CONNECTIONS)) for pair in share)


def wait_until_all_are_away():
    operator, gateway = Client(OPERATOR), Client(GATEWAY)
    deadline = time.monotonic() + 60
    while operator.call("GET", "/status")["waiting"] > 0:
        assert time.monotonic() < deadline, "the rounds have stopped"
        gateway.call("POST", "/tickets/nobody/check-in", status=404)  # so that there's no pause
        gateway.call("GET", "/healthz")
        time.sleep(0.2)


def try_to_start_worker(service_url, **settings):
    """Returns the worker, or none if it refuses to start because it needs more memory."""
    environment = dict(
        os.environ,
        GATEWAY_TOKENS=f"gateway:{GATEWAY}",
        OPERATOR_TOKENS=f"olga:{OPERATOR}",
        IDENTITY_URL=service_url,
        FORM_URL=service_url,
        UPLOAD_URL=service_url,
        **settings,
    )
    command = [os.environ["PROGRAM"], "--config", "config.json"]
    with open("worker.log", "w") as log:
        worker = subprocess.Popen(command, env=environment, stdout=subprocess.PIPE, stderr=log)
    if worker.stdout.readline().startswith(b"ready"):
        return worker

    exit_code = worker.wait()
    with open("worker.log") as log:
        logged = log.read()
    assert exit_code == 2 and "more memory is needed" in logged, (exit_code, logged)
    return None


def start_worker(service_url, **settings):
    worker = try_to_start_worker(service_url, **settings)
    assert worker, "it asked for more memory"
    return worker


def stop(worker):
    worker.kill()
    worker.wait()


def write_roomy_config(check_in_seconds):
    """Nobody lapses under this config, and the portal bears everyone."""
    service = {"capacity": 1_000_000, "step_seconds": 60, "target_ms": 10_000}
    services = {name: service for name in STEPS}
    timing = {"check_in_seconds": check_in_seconds, "grace_seconds": 3600, "idle_seconds": 7200}
    with open("config.json", "w") as file:
        json.dump({"timing": timing, "step_samples": 1, "services": services}, file)


def set_limit(max_sessions):
    Client(OPERATOR).call("PUT", "/limit", status=204, body={"max_sessions": max_sessions})
