#!/usr/bin/env python3
"""Runs the built server at the size of the largest state: 75 districts, with 60 duties each."""
import http.cookiejar
import json
import os
import subprocess
import time
import urllib.request
import uuid

DISTRICTS, DUTIES = 75, 60
URL = os.environ["URL"]
EMAIL, PASSWORD = "office@example.com", "a-long-test-password"
browser = urllib.request.build_opener(
    urllib.request.ProxyHandler({}),
    urllib.request.HTTPCookieProcessor(http.cookiejar.CookieJar()),
)


def call(export, **arguments):
    headers = {
        "content-type": "application/json",
        "origin": URL,
        "idempotency-key": str(uuid.uuid4()),
    }
    request = urllib.request.Request(f"{URL}/_calls/{export}", json.dumps(arguments).encode(), headers)
    with browser.open(request, timeout=60) as reply:
        return json.loads(reply.read() or "null")


def timed(export, **arguments):
    start = time.monotonic()
    result = call(export, **arguments)
    print(f"{export}: {time.monotonic() - start:.3f} s")
    return result


def wait_for_server():
    for _ in range(300):
        try:
            return browser.open(f"{URL}/healthz", timeout=5).close()
        except OSError:
            time.sleep(0.1)
    raise SystemExit("the server didn't start")


def set_every_level(level):
    seen = [summary["alert"] for summary in timed("overview/home")["state"]]
    timed("alerts/set_level", seen=seen, level=level, advisory="മ" * 500)


def play():
    call("account/sign_in", email=EMAIL, password=PASSWORD)
    call("districts/add", names="\n".join(f"District {n}" for n in range(DISTRICTS)))
    for n in range(DUTIES):
        wording = dict(title=f"Duty {n}", how="x" * 500, undo_title="Undo", undo_how="x" * 500)
        call("playbook/add", definition=dict(level="red", hours_allowed=6, **wording))

    set_every_level("red")
    assert len(timed("open_tasks/list")) == DISTRICTS * DUTIES
    set_every_level("green")
    assert call("open_tasks/list") == []


settings = dict(os.environ, ADMIN_EMAIL=EMAIL, ADMIN_PASSWORD=PASSWORD)
with subprocess.Popen([os.environ["PROGRAM"]], env=settings) as server:
    try:
        wait_for_server()
        play()
    finally:
        server.terminate()
