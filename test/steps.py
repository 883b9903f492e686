"""What people do on the built server. The admin does it, unless it's a reader's or a member's."""
import concurrent.futures
import time

from built import PASSWORD, call, new_browser


def pick(thread):
    call("drafting/pick", number=call("desk/overview")["number"], thread_id=thread)


def prepare(title="News", introduction="", headline="Bridge", line="It's shut."):
    """Gives the next issue a title, and each of its stories this headline and line."""
    desk = call("desk/overview")
    heading = {"title": title, "introduction": introduction}
    call("drafting/set_heading", number=desk["number"], change={"was": None, "now": heading})
    for entry in desk["follow_ups"] + desk["picks"]:
        call(
            "drafting/write_up",
            number=desk["number"],
            thread_id=entry["thread_id"],
            seen_count=entry["outcome_count"],  # Both are the thread's outcome steps.
            change={"was": None, "now": {"headline": headline, "line": line}},
        )


def prepare_at_full_length():
    prepare(title="語" * 120, introduction="語" * 600, headline="語" * 120, line="語" * 300)


def publish():
    call("publishing/publish", seen=call("publishing/preview")["ready"])


def new_member(relay, name, email):
    """Invites someone, and returns the browser that they've signed in with."""
    browser = new_browser()
    call("people/invite", name=name, email=email, role="member")
    call("reset/set_password", browser, code=relay.code_mailed_to(email, "/reset"), password=PASSWORD)
    call("account/sign_in", browser, email=email, password=PASSWORD)
    return browser


def subscribe(relay, addresses):
    def ask_and_confirm(address):
        call("subscribing/ask", topic="every_issue", address=address)
        call("subscribing/confirm", code=relay.code_mailed_to(address, "/confirm"))

    with concurrent.futures.ThreadPoolExecutor(16) as pool:
        list(pool.map(ask_and_confirm, addresses))


def numbers():
    """How many of the latest mailed issue's mails are sent, waiting, failed and dropped."""
    report = call("circulation/reports")[0]
    return [report[fate] for fate in ["sent", "waiting", "failed", "dropped"]]


def wait_for_numbers(expected):
    deadline = time.monotonic() + 240
    while numbers() != expected:
        assert time.monotonic() < deadline, numbers()
        time.sleep(0.2)
