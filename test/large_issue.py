#!/usr/bin/env python3
"""Has the built server publish two years of weekly issues, with every text at its limit. All 624
featured threads then change, and each has a slip that's undone after a restart. The next issue has
to follow up each change, and no slip."""
import tempfile

from built import call, server
from steps import pick, prepare_at_full_length, publish

ISSUES, PICKS = 104, 6

with tempfile.TemporaryDirectory() as folder:
    threads = []
    with server(folder):
        for _ in range(ISSUES):
            for _ in range(PICKS):
                threads.append(call("threads/start", title="語" * 120, text="語" * 5000))
                pick(threads[-1])
            prepare_at_full_length()
            publish()
        for thread in threads:
            call("outcomes/record", thread_id=thread, seen_count=0, verdict="resolved", note="語" * 500)
            call("outcomes/record", thread_id=thread, seen_count=1, verdict="open", note="語" * 500)

    with server(folder):
        for thread in threads:
            call("outcomes/undo", thread_id=thread, seen_count=2)
        prepare_at_full_length()
        publish()
        stories = call("digest/read_issue", number=ISSUES + 1)["contents"]["stories"]
        assert [story["thread_id"] for story in stories] == threads
        assert all(story["is_follow_up"] and len(story["changes"]) == 1 for story in stories)
        assert all(story["verdict"] == "resolved" for story in stories)
        assert call("desk/overview")["follow_ups"] == []
