#!/usr/bin/env python3
"""Fills a 256 MB server that has 5,000 readers with posts, and publishes. The issue comes out, and
once there's room, it goes to just those who had confirmed by then and haven't stopped since. This
takes three minutes, so the gate leaves it out:

    stet build && PROGRAM=tmp/main PORT=8300 URL=http://127.0.0.1:8300 slow/full_memory.py
"""
import pathlib
import sys
import tempfile
import urllib.error

sys.path.insert(0, str(pathlib.Path(__file__).parent.parent / "test"))
from built import call, server
from relay import Relay
from steps import new_member, numbers, pick, prepare, publish, subscribe, wait_for_numbers

READERS = [f"reader{i}@example.com" for i in range(5000)]


def fill_and_publish(relay):
    """Returns the threads that filled the server."""
    subscribe(relay, READERS)
    pick(call("threads/start", title="Bridge", text="Well?"))
    prepare()
    members = [new_member(relay, f"member{i}", f"member{i}@example.com") for i in range(120)]
    threads = []
    try:
        for member in members:
            threads.append(call("threads/start", member, title="Roadworks", text="🚧" * 5000))
            for _ in range(99):
                call("posts/reply", member, thread_id=threads[-1], text="🚧" * 5000)
    except urllib.error.HTTPError as refusal:
        assert refusal.code == 507, refusal.read()
    else:
        raise SystemExit("the server never filled up")

    publish()
    assert call("digest/issue_count") == 1 and sum(numbers()) == 5000
    return threads


def restart_with_more_memory(folder, relay):
    with server(folder, relay.settings | {"STET_MEMORY": "256M"}):
        fill_and_publish(relay)

    with server(folder, relay.settings | {"STET_MEMORY": "1G"}):
        subscribe(relay, ["late@example.com"])
        wait_for_numbers([5000, 0, 0, 0])

    # Each had a link to confirm first. A mail that the kill cut short may come twice, with one id.
    ids = [
        {relay.mail_to(address, place)["Message-ID"] for place in range(1, len(relay.received[address]))}
        for address in READERS
    ]
    assert all(len(theirs) == 1 for theirs in ids) and len(set.union(*ids)) == 5000
    assert len(relay.received["late@example.com"]) == 1


def delete_the_threads(folder, relay):
    leavers = READERS[::500]
    with server(folder, relay.settings | {"STET_MEMORY": "256M"}):
        threads = fill_and_publish(relay)
        for address in leavers:
            call("stopping/everything", code=relay.code_mailed_to(address, "/stop"))
        assert numbers() == [0, 4990, 0, 10], numbers()

        for thread in threads:
            call("threads/delete", id=thread, seen_revision=call("threads/one", id=thread)["revision"])
        wait_for_numbers([4990, 0, 0, 10])

    for address in READERS:  # Each had a link to confirm first.
        assert len(relay.received[address]) == (1 if address in leavers else 2)


for make_room in [restart_with_more_memory, delete_the_threads]:
    with tempfile.TemporaryDirectory() as folder:
        make_room(folder, Relay())
