"""Helpers for the scripts that run the built worker."""
import http.client
import http.server
import json
import os
import subprocess
import threading
import time
from concurrent.futures import ThreadPoolExecutor

PORT = int(os.environ["PORT"])
GATEWAY = "gateway-token-0123456789"
OPERATOR = "operator-token-0123456789"
CONNECTIONS = 16


class HealthyService(http.server.BaseHTTPRequestHandler):
    def do_GET(self):
        self.send_response(204)
        self.end_headers()

    def log_message(self, *_):
        pass


def start_portal():
    """Returns a URL that can stand for all three services."""
    portal = http.server.ThreadingHTTPServer(("127.0.0.1", 0), HealthyService)
    threading.Thread(target=portal.serve_forever, daemon=True).start()
    return f"http://127.0.0.1:{portal.server_port}/health"


class Client:
    def __init__(self, token):
        self.headers = {"authorization": f"Bearer {token}"}
        self.connection = http.client.HTTPConnection("127.0.0.1", PORT, timeout=60)

    def send(self, method, path):
        self.connection.request(method, path, headers=self.headers)
        response = self.connection.getresponse()
        body = response.read()
        return response.status, json.loads(body) if body else None

    def call(self, method, path, status=200):
        actual, reply = self.send(method, path)
        assert actual == status, (method, path, actual, reply)
        return reply


def call_for_each(tickets, method, suffix="", status=200):
    """Returns each ticket's reply."""

    def call_for_share(first):
        gateway = Client(GATEWAY)
        share = list(tickets)[first::CONNECTIONS]
        return [(it, gateway.call(method, f"/tickets/{it}{suffix}", status)) for it in share]

    with ThreadPoolExecutor(CONNECTIONS) as pool:
        shares = pool.map(call_for_share, range(CONNECTIONS))
        return dict(pair for share in shares for pair in share)


def join_until_admitted(tickets):
    deadline = time.monotonic() + 60
    while any(reply["state"] == "waiting" for reply in call_for_each(tickets, "PUT").values()):
        assert time.monotonic() < deadline, "they weren't admitted"
        time.sleep(0.2)


def start_worker(service_url, **settings):
    environment = dict(
        os.environ,
        GATEWAY_TOKENS=f"gateway:{GATEWAY}",
        OPERATOR_TOKENS=f"olga:{OPERATOR}",
        IDENTITY_URL=service_url,
        FORM_URL=service_url,
        UPLOAD_URL=service_url,
        **settings,
    )
    command = [os.environ["PROGRAM"], "--config", "config.json"]
    worker = subprocess.Popen(command, env=environment, stdout=subprocess.PIPE)
    assert worker.stdout.readline().startswith(b"ready")
    return worker
