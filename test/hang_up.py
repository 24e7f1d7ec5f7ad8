#!/usr/bin/env python3
"""Sends files to the built server, and hangs up without reading the replies.

This needs real sockets, since the simulated network drops unread input at a reset.
"""
import socket
import sys
import time

sys.dont_write_bytecode = True
from run import PORT, server


def many_pieces():
    lines = []
    for i in range(200):
        x = 100 + 300 * i
        lines.append(f"OUTLINE p{i} {x},100 {x + 200},100 {x + 200},400 {x},400\n")
        lines += [f"DRILL p{i} {x + 100},{y}\n" for y in (150, 190, 230, 270, 310)]
    return "".join(lines).encode()


def send_and_leave(file):
    """Does what `cat file > /dev/tcp/HOST/PORT` does."""
    with socket.create_connection(("127.0.0.1", PORT), 60) as sender:
        sender.sendall(file)


def expect_at_rest(look, expected):
    """Nothing says when a sender's lines have all been run, so this waits, and then looks again."""
    deadline = time.monotonic() + 20
    while (seen := look()) != expected:
        assert time.monotonic() < deadline, (seen, expected)
        time.sleep(0.01)
    time.sleep(0.05)
    assert look() == expected


def a_file_is_run_though_its_sender_reads_nothing():
    assert len(many_pieces() + b"START\n") == 30_622
    with server("--speed", "1000000") as caller:
        for end, status in [
            (b"START\n", "OK state=finished freed=200/200 cuts=1820/1820 window=30/30"),
            (b"START", "OK state=loading freed=0/200 cuts=0/1820 window=1/30"),
            (b"HELLO\nSTART\n", "OK state=loading freed=0/200 cuts=0/1820 window=1/30"),
        ]:
            caller.do("CLEAR")
            send_and_leave(many_pieces() + end)
            expect_at_rest(lambda: caller.ask("STATUS").split(" head=")[0], status)


a_file_is_run_though_its_sender_reads_nothing()
