"""Starts the built server for a script, and calls it as its first coordinator."""
import contextlib
import http.cookiejar
import json
import os
import subprocess
import time
import urllib.request
import uuid

import relay

URL = os.environ["URL"]
EMAIL, PASSWORD = "office@example.com", "a-long-test-password"
browser = urllib.request.build_opener(
    urllib.request.ProxyHandler({}),
    urllib.request.HTTPCookieProcessor(http.cookiejar.CookieJar()),
)


def call(export, **arguments):
    headers = {
        "content-type": "application/json",
        "origin": URL,
        "idempotency-key": str(uuid.uuid4()),
    }
    request = urllib.request.Request(f"{URL}/_calls/{export}", json.dumps(arguments).encode(), headers)
    with browser.open(request, timeout=60) as reply:
        return json.loads(reply.read() or "null")


def wait_for_server():
    for _ in range(300):
        try:
            return browser.open(f"{URL}/healthz", timeout=5).close()
        except OSError:
            time.sleep(0.1)
    raise SystemExit("the server didn't start")


def accept(invitation):
    code = invitation.get_content().split()[0].partition("#")[2]
    call("reset/set_password", code=code, password=PASSWORD)


@contextlib.contextmanager
def running():
    with relay.listening() as address:
        settings = dict(os.environ, ADMIN_EMAIL=EMAIL, ADMIN_PASSWORD=PASSWORD)
        settings.update(SMTP=address, MAIL_FROM="board@example.com", SITE_URL=URL)
        with subprocess.Popen([os.environ["PROGRAM"]], env=settings) as server:
            try:
                wait_for_server()
                call("account/sign_in", email=EMAIL, password=PASSWORD)
                yield
            finally:
                server.terminate()
