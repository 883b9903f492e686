#!/usr/bin/env python3
"""Has the built server mail an issue to 5,000 readers, with every text at its limit. The issue can
be read at once, other mail doesn't wait for it or for addresses that hang, and each gets it once."""
import tempfile
import urllib.error
import urllib.request

from built import URL, call, server
from relay import Relay
from steps import numbers, pick, prepare_at_full_length, publish, subscribe, wait_for_numbers

READERS = [f"reader{i}@example.com" for i in range(5000)]
relay = Relay()


def get_account_mail():
    call("people/invite", name="Bo", email="bo@example.com", role="member")
    relay.mail_to("bo@example.com", 0)
    try:
        call("account/join", name="Ann", email="ann@example.com", password="a-password", code=None)
    except urllib.error.HTTPError as refusal:
        assert b"You need an invitation" in refusal.read()
    else:
        assert relay.mail_to("ann@example.com", 0)["Subject"] == "Your code to join"


with tempfile.TemporaryDirectory() as folder, server(folder, relay.settings):
    subscribe(relay, READERS)
    assert call("circulation/audience") == {"whole": 5000, "in_part": 0}

    relay.delay = 0.2  # At that pace the mailing would take two minutes.
    for _ in range(6):
        pick(call("threads/start", title="Bridge", text="Well?"))
    prepare_at_full_length()
    publish()
    assert len(call("digest/read_issue", number=1)["contents"]["stories"]) == 6
    for i in range(20):
        call("subscribing/ask", topic="every_issue", address=f"hangs{i}@example.com")
    subscribe(relay, ["late@example.com"])
    get_account_mail()
    _, waiting, _, _ = numbers()
    assert waiting > 2500

    relay.delay = 0
    wait_for_numbers([5000, 0, 0, 0])
    assert all(len(relay.received[address]) == 2 for address in READERS)  # with their confirmation
    assert len(relay.received["late@example.com"]) == 1

    mail = relay.mail_to(READERS[0], 1)
    assert mail["Subject"] == "No. 1: " + "語" * 120 and mail.get_content().count("語" * 300) == 8

    # This is the other form that RFC 8058 allows, and the one that it prefers.
    link = mail["List-Unsubscribe"].strip(" <>").replace("https://app.example", URL)
    body = b'--b\r\nContent-Disposition: form-data; name="List-Unsubscribe"\r\n\r\nOne-Click\r\n--b--\r\n'
    headers = {"Content-Type": "multipart/form-data; boundary=b"}
    urllib.request.urlopen(urllib.request.Request(link, body, headers), timeout=30).close()
    assert call("circulation/audience") == {"whole": 5000, "in_part": 0}  # The late one has joined.
