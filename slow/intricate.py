#!/usr/bin/env python3
"""Starts a job that takes well over ten seconds to judge again.

It takes a minute or two. Run it as: PROGRAM=tmp/main PORT=7000 slow/intricate.py
"""
import pathlib
import sys
import time
from concurrent.futures import ThreadPoolExecutor

sys.path.insert(0, str(pathlib.Path(__file__).resolve().parent.parent / "test"))
from harness import Caller, outline_request, server


def comb(low):
    """Every tooth is split, and its bounds overlap those of every other comb's teeth."""
    teeth = [point for i in range(998) for point in [(50, low + i / 25), (160, low + i / 25 + 5000)]]
    high = low + 998 / 25
    return teeth + [(50, high), (49, high), (49, low)]


with server("--bed", "100", "--width", "10000", "--speed", "1000000", "--blade", "1000000000") as caller:
    for number in range(22):
        caller.do(outline_request(number, comb(number * 45)))

    with ThreadPoolExecutor(1) as pool:
        windows = pool.submit(Caller().ask, "WINDOWS WHOLE")
        while not windows.done():
            began = time.monotonic()
            caller.status()
            assert time.monotonic() - began < 2, "WINDOWS held up another caller"
            time.sleep(0.1)
    assert windows.result().startswith("OK at=0,100 split=p0,p1,")

    caller.do("START WHOLE")
    assert caller.finish()["freed"] == "22/22"
print("passed")
