#!/usr/bin/env python3
"""Starts this build on data from an earlier one, which has names and a title that would now be
refused, and mail that's waiting. Build commit 8cb73c8 in another folder, and then run:

    EARLIER=that/tmp/main PROGRAM=tmp/main PORT=8300 URL=http://127.0.0.1:8300 slow/upgrade.py
"""
import os
import pathlib
import sys
import tempfile
import time

sys.path.insert(0, str(pathlib.Path(__file__).parent.parent / "test"))
from built import PASSWORD, call, new_browser, server
from relay import Relay
from steps import new_member, numbers, pick, prepare, publish, subscribe

NAMES = {"a@example.com": "Işık", "b@example.com": "IŞIK", "c@example.com": "Admin\ufffc"}
READERS = [f"reader{i}@example.com" for i in range(20)]
relay = Relay()

with tempfile.TemporaryDirectory() as folder:
    with server(folder, relay.settings, os.environ["EARLIER"]):
        for email, name in NAMES.items():
            new_member(relay, name, email)
        subscribe(relay, READERS)
        time.sleep(1)  # so that it has saved that each of those was sent

    with server(folder, relay.settings | {"SMTP": "127.0.0.1:1"}, os.environ["EARLIER"]):
        thread = call("threads/start", title="\ufffc", text="Well?")
        pick(thread)
        prepare()
        publish()
        assert numbers() == [0, 20, 0, 0]

    with server(folder, relay.settings):
        for i, (email, name) in enumerate(NAMES.items()):
            member = new_browser()
            call("account/sign_in", member, email=email, password=PASSWORD)
            assert call("account/my_name", member) == name
            call("posts/reply", member, thread_id=thread, text="Hear, hear.")
            assert call("account/rename", member, change={"was": name, "now": f"Member {i}"}) == f"Member {i}"

        call("takedowns/title", thread_id=thread, seen="\ufffc")
        assert call("threads/one", id=thread)["title"] == "Title removed"

        for address in READERS:
            assert relay.mail_to(address, 1, within=90)["Subject"] == "No. 1: News"
        time.sleep(1)
        assert numbers() == [20, 0, 0, 0]
        assert all(len(relay.received[address]) == 2 for address in READERS)  # with their confirmation
