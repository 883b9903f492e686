"""Starts the built server for a script, and calls it as its admin."""
import contextlib
import json
import os
import subprocess
import time
import urllib.request
import uuid

URL = os.environ["URL"].rstrip("/")
EMAIL, PASSWORD = "admin@example.com", "a-long-password"


def new_browser():
    return urllib.request.build_opener(urllib.request.HTTPCookieProcessor())


admin = new_browser()


def call(export, browser=admin, **arguments):
    headers = {"Content-Type": "application/json", "Idempotency-Key": uuid.uuid4().hex, "Origin": URL}
    body = json.dumps(arguments, ensure_ascii=False).encode()
    with browser.open(urllib.request.Request(f"{URL}/_calls/{export}", body, headers), timeout=30) as reply:
        return json.loads(reply.read() or "null")


def wait_until_serving():
    for _ in range(300):
        with contextlib.suppress(OSError):
            return admin.open(f"{URL}/healthz", timeout=5).close()
        time.sleep(0.1)
    raise SystemExit("the server didn't start")


@contextlib.contextmanager
def server(folder, more_settings={}, program=os.environ["PROGRAM"]):
    settings = {"DATA": f"{folder}/data", "ADMIN_EMAIL": EMAIL, "ADMIN_PASSWORD": PASSWORD}
    process = subprocess.Popen([program], env=os.environ | settings | more_settings)
    try:
        wait_until_serving()
        call("account/sign_in", email=EMAIL, password=PASSWORD)
        yield
    finally:
        process.kill()
        process.wait()
