#!/usr/bin/env python3
"""Runs the built server on the example, on the largest jobs that it accepts, and with bad options."""
import collections
import pathlib
import re
import resource
import socket
import subprocess
import time
import xml.etree.ElementTree as xml
from concurrent.futures import ThreadPoolExecutor

from harness import Caller, command, connect, outline_request, saw, server

EXAMPLE = pathlib.Path(__file__).resolve().parent.parent / "examples" / "gown.cut"


def strokes(svg):
    """Counts each stroke of the outlines in a drawing."""
    data = xml.fromstring(svg).find(".//*[@class='outlines']").get("d")
    runs = [run.split("L") for run in data.split("M")[1:]]
    return collections.Counter(pair for run in runs for pair in zip(run, run[1:]))


def example_requests():
    return [line for line in EXAMPLE.read_text().splitlines() if re.match("[A-Z]", line)]


def cut_example(caller, meanwhile):
    for line in example_requests():
        caller.do(line)
    assert caller.finish(meanwhile)["freed"] == "5/5"
    return caller.drawing()


def interruptions_leave_the_same_drawing():
    with server("--speed", "1000") as caller:
        undisturbed = cut_example(caller, lambda status: None)

    def interrupt(status):
        caller.do("BLADE" if status["state"] == "dull_blade" else "VACUUM OFF")
        caller.do("VACUUM ON")

    with server("--speed", "1000", "--blade", "1") as caller:
        assert cut_example(caller, interrupt) == undisturbed


def a_file_that_is_sent_again_is_refused():
    lines = [line for line in example_requests() if line != "START"]
    with server() as caller:
        for line in lines:
            caller.do(line)
        loaded = caller.status()
        for line in lines:
            code = "exists" if line.startswith("OUTLINE") else "mark"
            reply = caller.ask(line)
            assert reply.startswith(f"ERR {code} "), (line[:60], reply)
        assert caller.status() == loaded


def cut_largest(outlines, *options, marks=(), mode=""):
    """Cuts a job of 200,000 cuts, and returns its outlines' strokes."""
    with server("--width", "10000", "--speed", "1000000", "--blade", "1000000000", *options) as caller:
        for number, points in enumerate(outlines):
            caller.do(outline_request(number, points))
        for line in marks:
            caller.do(line)
        assert caller.ask("DRILL p0 0.5,1").startswith("ERR too_big")
        windows = caller.ask(f"WINDOWS {mode}")
        caller.do(f"START {mode}")
        status = caller.finish()
        assert status["cuts"] == "200000/200000"
        count = len(windows.split()[1].split(","))
        assert status["window"] == f"{count}/{count}"
        assert caller.ask(f"WINDOWS {mode}") == windows
        with ThreadPoolExecutor(8) as pool:
            drawings = set(pool.map(lambda _: Caller().drawing(), range(8)))
        assert len(drawings) == 1

    found = strokes(drawings.pop())
    assert set(found.values()) == {1}, "a stroke was cut twice"
    assert sorted(start for start, _ in found) == sorted(end for _, end in found), "there's a gap"
    return found


def most_points():
    marks = [f"NOTCH p0 {i + 1},0 {i + 1},5" for i in range(500)]
    outlines = [saw(n * 10_000, 1500 if n == 99 else 2000) for n in range(100)]
    assert len(cut_largest(outlines, "--bed", "10000", marks=marks)) == 199_500


def most_pieces():
    assert len(cut_largest([saw(n * 500, 100) for n in range(2000)])) == 200_000


def most_windows():
    ribbons = [[(0, y), (999_900, y + 7), (999_900, y + 9), (0, y + 2)] for y in range(0, 100, 10)]
    assert len(cut_largest(ribbons, "--bed", "100")) == 200_000


def most_pieces_kept_whole():
    assert len(cut_largest([saw(n * 500, 100) for n in range(2000)], mode="WHOLE")) == 200_000


def most_notches_after_their_edges():
    outlines = [[(n * 500, 0), (n * 500 + 499, 0), (n * 500 + 499, 9), (n * 500, 9)] for n in range(400)]
    marks = [f"NOTCH p{n} {n * 500 + x},0 {n * 500 + x},5 AFTER" for n in range(400) for x in range(1, 497)]
    assert len(cut_largest(outlines, marks=marks, mode="WHOLE")) == 1_600


def most_windows_for_notches_after_their_edges():
    ribbons, marks = [], []
    for n, y in enumerate(range(0, 5000, 1000)):
        ribbons.append([(0, y), (999_900, y), (999_900, y + 900), (0, y + 900)])
        marks.append(f"NOTCH p{n} 50,{y} 999850,{y + 400} AFTER")
        marks.append(f"NOTCH p{n} 999850,{y + 900} 50,{y + 500} AFTER")
        marks += [f"NOTCH p{n} 0,{y + up} 5,{y + up} AFTER" for up in (100, 200)]
    assert len(cut_largest(ribbons, "--bed", "100", marks=marks)) == 100_000


def most_strokes_along_the_side():
    """Each of them closes a ring with the cloth's edge, while most of the pieces are still held."""
    outlines = [[(n * 500 + i, 0) for i in range(97)] + [(n * 500 + 96, 9), (n * 500, 9)] for n in range(2000)]
    marks = [f"NOTCH p{n} {n * 500 + 5},9 {n * 500 + 5},5 AFTER" for n in range(2000)]
    assert len(cut_largest(outlines, marks=marks)) == 198_000


def most_overlapping_windows():
    """Each short piece adds a window 0.01 mm further on, which splits every ribbon again."""
    with server("--bed", "100", "--width", "10000", "--speed", "1000000") as caller:
        for n in range(1950):
            left = 1 + n / 100
            caller.do(outline_request(n, [(left, 2 * n), (left + 100, 2 * n), (left + 100, 2 * n + 1)]))
        for n in range(50):
            y = 5000 + 10 * n
            if n == 49:
                before = caller.ask("WINDOWS WHOLE")
            caller.do(outline_request(1950 + n, [(0, y), (300, y + 3), (300, y + 5), (0, y + 2)]))
        starts = [0] + [1 + n / 100 for n in range(1950)] + [120.49, 220.49]
        split = ",".join(f"p{1950 + n}" for n in range(49))
        assert before == f"OK at={','.join(f'{x:g}' for x in starts)} split={split}", before[-400:]
        for line in ["WINDOWS WHOLE", "START WHOLE"]:
            assert caller.ask(line).startswith("ERR too_big")
        caller.do("START")
        assert caller.finish()["window"] == "3/3"


def refusals_are_quick_after_a_large_job():
    with server("--width", "10000", "--speed", "1000000", "--blade", "1000000000") as caller:
        for number in range(2000):
            caller.do(outline_request(number, saw(number * 500, 100)))
        caller.do("START")
        time.sleep(0.5)  # The job finishes with nobody polling.
        deadline = time.monotonic() + 20
        for number in range(10_000):
            assert caller.ask("DRILL p0 5,5").startswith("ERR started")
            assert time.monotonic() < deadline, f"only {number} refusals in 20 s"
        assert caller.status()["state"] == "finished"


def an_unfinished_line_is_reported_after_a_large_drawing():
    with server("--width", "10000") as caller:
        for number in range(2000):
            caller.do(outline_request(number, saw(number * 500, 100)))
        svg = caller.drawing()
        with connect() as other:
            other.sendall(b"DRAWING\n" + b"START".ljust(65_536))
            other.shutdown(socket.SHUT_WR)
            replies = other.makefile("rb").read()
        unfinished = b"ERR syntax the line has no newline at its end, so it wasn't run\n"
        assert replies == b"OK %d\n" % len(svg) + svg + unfinished, replies[-100:]
        assert caller.status()["state"] == "loading"


def a_full_server_says_so():
    with server(prepare=lambda: resource.setrlimit(resource.RLIMIT_NOFILE, (128, 128))) as first:
        first.do("OUTLINE a 0,0 9,0 9,9")
        callers = [Caller()]
        while (reply := callers[-1].ask("STATUS")).startswith("OK"):
            callers.append(Caller())
        assert reply == "ERR busy the server is full", reply
        assert first.status()["cuts"] == "0/3"


def fail_to_start(*options):
    ended = subprocess.run(command(*options), capture_output=True, text=True, timeout=60)
    assert "listening" not in ended.stdout
    return ended


def a_bad_option_is_named():
    for option, value in [("--bed", "99"), ("--width", "10001"), ("--blade", "0"), ("--speed", "0")]:
        ended = fail_to_start(option, value)
        assert ended.returncode == 2 and option in ended.stderr, ended


def a_port_that_is_in_use_ends_the_program():
    with server():
        assert fail_to_start().returncode == 1


CHECKS = [
    a_bad_option_is_named,
    a_port_that_is_in_use_ends_the_program,
    interruptions_leave_the_same_drawing,
    a_file_that_is_sent_again_is_refused,
    most_points,
    most_pieces,
    most_windows,
    most_pieces_kept_whole,
    most_notches_after_their_edges,
    most_windows_for_notches_after_their_edges,
    most_strokes_along_the_side,
    most_overlapping_windows,
    refusals_are_quick_after_a_large_job,
    an_unfinished_line_is_reported_after_a_large_drawing,
    a_full_server_says_so,
]

for check in CHECKS:
    began = time.monotonic()
    check()
    print(f"{check.__name__}: {time.monotonic() - began:.1f} s")
