#!/usr/bin/env python3
"""Kills one build while mail waits and a follow-up is ready, and starts another on its data. That's
tried from an earlier build to this one, and back. Build commit 264943d in another folder, and run:

    EARLIER=that/tmp/main PROGRAM=tmp/main PORT=8300 URL=http://127.0.0.1:8300 slow/another_release.py
"""
import itertools
import os
import pathlib
import sys
import tempfile
import time

sys.path.insert(0, str(pathlib.Path(__file__).parent.parent / "test"))
from built import call, server
from relay import Relay
from steps import new_member, pick, prepare, publish, subscribe, wait_for_numbers

KIM, LEE = "kim@example.com", "lee@example.com"


def carry_on(folder, relay, first, second):
    with server(folder, relay.settings, first):
        ann = new_member(relay, "Ann", "ann@example.com")
        call("subscribing/ask", topic="every_issue", address=LEE)
        subscribe(relay, [KIM])
        time.sleep(1)  # so that it has saved that each of those was sent

    with server(folder, relay.settings | {"SMTP": "127.0.0.1:1"}, first):
        bridge = call("threads/start", ann, title="Bridge", text="Well?")
        pick(bridge)
        prepare()
        publish()
        call("outcomes/record", ann, thread_id=bridge, seen_count=0, verdict="fell_through", note="Oops.")
        call("outcomes/undo", ann, thread_id=bridge, seen_count=1)
        call("outcomes/record", ann, thread_id=bridge, seen_count=2, verdict="resolved", note="Mended.")
        prepare(line="It's open.")
        wait_for_numbers([0, 1, 0, 0])

    with server(folder, relay.settings, second):
        assert relay.mail_to(KIM, 1, within=90)["Subject"] == "No. 1: News"
        wait_for_numbers([1, 0, 0, 0])
        assert call("desk/overview")["follow_ups"][0]["progress"] == "ready"
        publish()
        wait_for_numbers([1, 0, 0, 0])
        text = relay.mail_to(KIM, 2).get_content()
        assert "Was open in No. 1 → Resolved" in text and "Fell through" not in text
        assert len(relay.received[KIM]) == 3  # with their confirmation

        # The links that the first build mailed still work.
        call("subscribing/confirm", code=relay.code_mailed_to(LEE, "/confirm"))
        call("stopping/everything", code=relay.code_mailed_to(KIM, "/stop"))
        assert call("circulation/audience") == {"whole": 1, "in_part": 0}


for first, second in itertools.permutations([os.environ["EARLIER"], os.environ["PROGRAM"]]):
    with tempfile.TemporaryDirectory() as folder:
        carry_on(folder, Relay(), first, second)
