#!/usr/bin/env python3
"""Checks that the costliest search takes about as long as a one-word one, in a forum of 2,000
threads. Each of its 60 words but the last is in every title, so none can be skipped."""
import tempfile
import timeit

from built import call, server


def fastest(export, search):
    return min(timeit.repeat(lambda: call(export, search=search), number=1, repeat=20))


with tempfile.TemporaryDirectory() as folder, server(folder):
    for _ in range(2000):
        call("threads/start", title="É" * 119 + "a", text="Well?")
    for export in ["forum/list", "suggestions/find"]:
        ratio = fastest(export, "a " * 59 + "q") / fastest(export, "q")
        assert ratio < 8, f"{export} took {ratio:.0f} times as long for 60 words as for one"
