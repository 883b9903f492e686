#!/usr/bin/env python3
"""Fills a 256 MB server that has 5,000 readers with posts, and publishes. The issue comes out, and
once there's more memory, it goes to just those who had confirmed by then. This takes two
minutes, so the gate leaves it out:

    stet build && PROGRAM=tmp/main PORT=8300 URL=http://127.0.0.1:8300 slow/full_memory.py
"""
import concurrent.futures
import pathlib
import sys
import tempfile
import time
import urllib.error

sys.path.insert(0, str(pathlib.Path(__file__).parent.parent / "test"))
from built import call, new_browser, server
from relay import Relay

READERS = [f"reader{i}@example.com" for i in range(5000)]
relay = Relay()


def code_mailed_to(address):
    return relay.mail_to(address, 0).get_content().splitlines()[0].partition("#")[2]


def subscribe(address):
    call("subscribing/ask", topic="every_issue", address=address)
    call("subscribing/confirm", code=code_mailed_to(address))


def new_member(name):
    browser, email = new_browser(), f"{name}@example.com"
    call("people/invite", name=name, email=email, role="member")
    call("reset/set_password", browser, code=code_mailed_to(email), password="a-long-password")
    call("account/sign_in", browser, email=email, password="a-long-password")
    return browser


def prepare_issue():
    thread = call("threads/start", title="Bridge", text="Well?")
    call("drafting/set_heading", number=1, change={"was": None, "now": {"title": "News", "introduction": ""}})
    call("drafting/pick", number=1, thread_id=thread)
    change = {"was": None, "now": {"headline": "Bridge", "line": "It's shut."}}
    call("drafting/write_up", number=1, thread_id=thread, seen_count=0, change=change)
    return thread


def post_until_refused(thread):
    members = [new_member(f"member{i}") for i in range(120)]
    try:
        for member in members:
            for _ in range(100):
                call("posts/reply", member, thread_id=thread, text="🚧" * 5000)
    except urllib.error.HTTPError as refusal:
        assert refusal.code == 507, refusal.read()
    else:
        raise SystemExit("the server never filled up")


def numbers():
    report = call("circulation/reports")[0]
    return [report[fate] for fate in ["sent", "waiting", "failed", "dropped"]]


with tempfile.TemporaryDirectory() as folder:
    with server(folder, relay.settings | {"STET_MEMORY": "256M"}):
        with concurrent.futures.ThreadPoolExecutor(16) as pool:
            list(pool.map(subscribe, READERS))
        post_until_refused(prepare_issue())
        call("publishing/publish", seen=call("publishing/preview")["ready"])
        assert call("digest/issue_count") == 1 and sum(numbers()) == 5000

    with server(folder, relay.settings | {"STET_MEMORY": "1G"}):
        subscribe("late@example.com")
        deadline = time.monotonic() + 240
        while numbers() != [5000, 0, 0, 0]:
            assert time.monotonic() < deadline, numbers()
            time.sleep(0.2)

    # Each had a link to confirm first. A mail that the kill cut short may come twice, with one id.
    ids = [
        {relay.mail_to(address, place)["Message-ID"] for place in range(1, len(relay.received[address]))}
        for address in READERS
    ]
    assert all(len(theirs) == 1 for theirs in ids) and len(set.union(*ids)) == 5000
    assert len(relay.received["late@example.com"]) == 1
