#!/usr/bin/env python3
"""Has the built server publish two years of weekly issues, with every text at its limit. All 624
featured threads then change, and each has a slip that's undone after a restart. The next issue has
to follow up each change, and no slip."""
import tempfile

from built import call, server

ISSUES, PICKS = 104, 6


def publish_next_issue():
    desk = call("desk/overview")
    number = desk["number"]
    heading = {"title": "語" * 120, "introduction": "語" * 600}
    call("drafting/set_heading", number=number, change={"was": None, "now": heading})
    for entry in desk["follow_ups"] + desk["picks"]:
        call(
            "drafting/write_up",
            number=number,
            thread_id=entry["thread_id"],
            seen_count=entry["outcome_count"],
            change={"was": None, "now": {"headline": "語" * 120, "line": "語" * 300}},
        )
    call("publishing/publish", seen=call("publishing/preview")["ready"])


with tempfile.TemporaryDirectory() as folder:
    threads = []
    with server(folder):
        for number in range(1, ISSUES + 1):
            for _ in range(PICKS):
                threads.append(call("threads/start", title="語" * 120, text="語" * 5000))
                call("drafting/pick", number=number, thread_id=threads[-1])
            publish_next_issue()
        for thread in threads:
            call("outcomes/record", thread_id=thread, seen_count=0, verdict="resolved", note="語" * 500)
            call("outcomes/record", thread_id=thread, seen_count=1, verdict="open", note="語" * 500)

    with server(folder):
        for thread in threads:
            call("outcomes/undo", thread_id=thread, seen_count=2)
        publish_next_issue()
        stories = call("digest/read_issue", number=ISSUES + 1)["contents"]["stories"]
        assert [story["thread_id"] for story in stories] == threads
        assert all(story["is_follow_up"] and len(story["changes"]) == 1 for story in stories)
        assert all(story["verdict"] == "resolved" for story in stories)
        assert call("desk/overview")["follow_ups"] == []
