#!/usr/bin/env python3
"""Fills a 256 MB server that has 5,000 readers with posts, and publishes. The issue comes out, and
once there's more memory, it goes to just those who had confirmed by then. This takes two
minutes, so the gate leaves it out:

    stet build && PROGRAM=tmp/main PORT=8300 URL=http://127.0.0.1:8300 slow/full_memory.py
"""
import pathlib
import sys
import tempfile
import urllib.error

sys.path.insert(0, str(pathlib.Path(__file__).parent.parent / "test"))
from built import call, server
from relay import Relay
from steps import new_member, numbers, pick, prepare, publish, subscribe, wait_for_numbers

READERS = [f"reader{i}@example.com" for i in range(5000)]
relay = Relay()


def post_until_refused(thread):
    members = [new_member(relay, f"member{i}", f"member{i}@example.com") for i in range(120)]
    try:
        for member in members:
            for _ in range(100):
                call("posts/reply", member, thread_id=thread, text="🚧" * 5000)
    except urllib.error.HTTPError as refusal:
        assert refusal.code == 507, refusal.read()
    else:
        raise SystemExit("the server never filled up")


with tempfile.TemporaryDirectory() as folder:
    with server(folder, relay.settings | {"STET_MEMORY": "256M"}):
        subscribe(relay, READERS)
        thread = call("threads/start", title="Bridge", text="Well?")
        pick(thread)
        prepare()
        post_until_refused(thread)
        publish()
        assert call("digest/issue_count") == 1 and sum(numbers()) == 5000

    with server(folder, relay.settings | {"STET_MEMORY": "1G"}):
        subscribe(relay, ["late@example.com"])
        wait_for_numbers([5000, 0, 0, 0])

    # Each had a link to confirm first. A mail that the kill cut short may come twice, with one id.
    ids = [
        {relay.mail_to(address, place)["Message-ID"] for place in range(1, len(relay.received[address]))}
        for address in READERS
    ]
    assert all(len(theirs) == 1 for theirs in ids) and len(set.union(*ids)) == 5000
    assert len(relay.received["late@example.com"]) == 1
