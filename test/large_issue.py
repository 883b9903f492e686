#!/usr/bin/env python3
"""Has the built server publish two years of weekly issues, with every text at its limit. All 624
featured threads then change, and the next issue has to follow up each one, even after a restart."""
import contextlib
import json
import os
import subprocess
import tempfile
import time
import urllib.request
import uuid

URL = os.environ["URL"].rstrip("/")
EMAIL, PASSWORD = "admin@example.com", "a-long-password"
ISSUES, PICKS = 104, 6
browser = urllib.request.build_opener(urllib.request.HTTPCookieProcessor())


def call(export, **arguments):
    headers = {"Content-Type": "application/json", "Idempotency-Key": uuid.uuid4().hex, "Origin": URL}
    body = json.dumps(arguments, ensure_ascii=False).encode()
    with browser.open(urllib.request.Request(f"{URL}/_calls/{export}", body, headers), timeout=30) as reply:
        return json.loads(reply.read() or "null")


def wait_until_serving():
    for _ in range(300):
        with contextlib.suppress(OSError):
            return browser.open(f"{URL}/healthz", timeout=5).close()
        time.sleep(0.1)
    raise SystemExit("the server didn't start")


@contextlib.contextmanager
def server(folder):
    settings = {"DATA": f"{folder}/data", "ADMIN_EMAIL": EMAIL, "ADMIN_PASSWORD": PASSWORD}
    process = subprocess.Popen([os.environ["PROGRAM"]], env=os.environ | settings)
    try:
        wait_until_serving()
        call("account/sign_in", email=EMAIL, password=PASSWORD)
        yield
    finally:
        process.kill()
        process.wait()


def publish_next_issue():
    desk = call("desk/overview")
    number = desk["number"]
    heading = {"title": "語" * 120, "introduction": "語" * 600}
    call("drafting/set_heading", number=number, change={"was": None, "now": heading})
    for entry in desk["follow_ups"] + desk["picks"]:
        call(
            "drafting/write_up",
            number=number,
            thread_id=entry["thread_id"],
            seen_count=entry["outcome_count"],
            change={"was": None, "now": {"headline": "語" * 120, "line": "語" * 300}},
        )
    call("publishing/publish", seen=call("publishing/preview")["ready"])


with tempfile.TemporaryDirectory() as folder:
    threads = []
    with server(folder):
        for number in range(1, ISSUES + 1):
            for _ in range(PICKS):
                threads.append(call("threads/start", title="語" * 120, text="語" * 5000))
                call("drafting/pick", number=number, thread_id=threads[-1])
            publish_next_issue()
        for thread in threads:
            call("outcomes/record", thread_id=thread, seen_count=0, verdict="resolved", note="語" * 500)

    with server(folder):
        publish_next_issue()
        stories = call("digest/read_issue", number=ISSUES + 1)["contents"]["stories"]
        assert [story["thread_id"] for story in stories] == threads
        assert all(story["is_follow_up"] and len(story["changes"]) == 1 for story in stories)
        assert call("desk/overview")["follow_ups"] == []
