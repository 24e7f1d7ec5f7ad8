#!/usr/bin/env python3
"""Sends files to the built server, and hangs up without reading the replies.

This needs real sockets, since the simulated network drops unread input at a reset.
"""
import contextlib
import fcntl
import random
import signal
import socket
import struct
import termios
import time

from harness import connect, outline_request, saw, server


def many_pieces():
    lines = []
    for i in range(200):
        x = 100 + 300 * i
        lines.append(f"OUTLINE p{i} {x},100 {x + 200},100 {x + 200},400 {x},400\n")
        lines += [f"DRILL p{i} {x + 100},{y}\n" for y in (150, 190, 230, 270, 310)]
    return "".join(lines).encode()


def send_and_leave(file, resets=False):
    """Does what `cat file > /dev/tcp/HOST/PORT` does. Closing with replies unread is a reset."""
    with connect() as sender:
        sender.sendall(file)
        deadline = time.monotonic() + 20
        while fcntl.ioctl(sender, termios.TIOCOUTQ, bytes(4)) != bytes(4):
            assert time.monotonic() < deadline, "the file didn't all reach the server"
            time.sleep(0.001)
        if resets:
            sender.setsockopt(socket.SOL_SOCKET, socket.SO_LINGER, struct.pack("ii", 1, 0))


def send_and_stay(file):
    with connect() as sender:
        sender.sendall(file)
        sender.shutdown(socket.SHUT_WR)
        sender.makefile("rb").read()


@contextlib.contextmanager
def paused(process):
    """Holds the server up, as a long request does, so that senders are gone before it reads."""
    process.send_signal(signal.SIGSTOP)
    try:
        yield
    finally:
        process.send_signal(signal.SIGCONT)


def expect_at_rest(look, expected, seconds=20):
    """Nothing says when a sender's lines have all been run, so this waits, and then looks again."""
    deadline = time.monotonic() + seconds
    while (seen := look()) != expected:
        assert time.monotonic() < deadline, (seen, expected)
        time.sleep(0.01)
    time.sleep(0.05)
    assert look() == expected


def a_file_is_run_though_its_sender_reads_nothing():
    assert len(many_pieces() + b"START\n") == 30_622
    with server("--speed", "1000000") as caller:
        for end, status in [
            (b"START\n", "OK state=finished freed=200/200 cuts=1820/1820 window=30/30"),
            (b"START", "OK state=loading freed=0/200 cuts=0/1820 window=1/30"),
            (b"HELLO\nSTART\n", "OK state=loading freed=0/200 cuts=0/1820 window=1/30"),
        ]:
            caller.do("CLEAR")
            send_and_leave(many_pieces() + end)
            expect_at_rest(lambda: caller.ask("STATUS").split(" head=")[0], status)


def random_file(draw):
    """Has lines of every kind, with one near the size limit or unknown, and may be cut short."""
    lines = []
    for n in range(12):
        outline = f"OUTLINE p{n} {n}0,0 {n}9,0 {n}9,90"
        others = ["DRAWING", "WINDOWS WHOLE", "DRILL é", f"DRILL p0 8,{n}", "#" * draw.randrange(4000)]
        lines += [outline, draw.choice(others)]
    wide = "OUTLINE wide 0,100 9,100 9,109"
    odd = draw.choice([wide.ljust(65_536), wide.ljust(65_537), "#" * 70_000, "HELLO", "CLEAR"])
    lines.insert(draw.randrange(len(lines)), odd)
    newline = draw.choice(["\n", "\r\n"])
    lines = [draw.choice(["", "", "\ufeff"]) + line for line in lines + ["START"]]
    file = "".join(line + newline for line in lines).encode()
    return file[: len(file) - draw.choice([0, 0, 1, 2])]


def hanging_up_never_changes_what_a_file_does():
    draw = random.Random(1)
    with server() as caller:
        caller.do("VACUUM OFF")  # A job that's started then stays as it is.
        look = lambda: (caller.status(), caller.drawing())
        for _ in range(100):
            file = random_file(draw)
            caller.do("CLEAR")
            send_and_stay(file)
            stayed = look()
            caller.do("CLEAR")
            with paused(caller.process):
                send_and_leave(file, resets=draw.choice([False, True]))
            expect_at_rest(look, stayed)


def senders_who_leave_a_busy_server_are_all_heard():
    """Their files keep it busy for over five seconds, after which a listener may turn callers away."""
    with server("--width", "10000") as caller:
        for n in range(1000):
            caller.do(outline_request(n, saw(n * 500, 10)))
        for n in range(150):
            send_and_leave(b"STATUS\n" * 4000 + b"DRILL p%d %d,5\n" % (n, n * 500 + 3))
            time.sleep(0.02)
        expect_at_rest(lambda: caller.status()["cuts"], "0/10150", seconds=120)


a_file_is_run_though_its_sender_reads_nothing()
hanging_up_never_changes_what_a_file_does()
senders_who_leave_a_busy_server_are_all_heard()
