"""What the scripts share: ways to start the built server, to call it and to write outlines."""
import contextlib
import os
import socket
import subprocess
import time

PORT = int(os.environ["PORT"])


def command(*options):
    return [os.environ["PROGRAM"], "--listen", f"127.0.0.1:{PORT}", *options]


def connect():
    return socket.create_connection(("127.0.0.1", PORT), 60)


@contextlib.contextmanager
def server(*options, prepare=None):
    with subprocess.Popen(command(*options), stdout=subprocess.PIPE, preexec_fn=prepare) as process:
        try:
            assert process.stdout.readline().startswith(b"listening")
            yield Caller(process)
        finally:
            process.terminate()
        assert process.wait(10) == 0


class Caller:
    def __init__(self, process=None):
        self.process = process  # the server's, for the caller that started it
        self.stream = connect().makefile("rwb")

    def ask(self, line):
        self.stream.write(line.encode() + b"\n")
        self.stream.flush()
        return self.stream.readline().decode().strip()

    def do(self, line):
        reply = self.ask(line)
        assert reply == "OK", (line[:60], reply)

    def status(self):
        return dict(field.split("=") for field in self.ask("STATUS").split()[1:])

    def drawing(self):
        return self.stream.read(int(self.ask("DRAWING").removeprefix("OK ")))

    def finish(self, meanwhile=lambda status: None):
        deadline = time.monotonic() + 60
        while (status := self.status())["state"] != "finished":
            assert time.monotonic() < deadline, status
            meanwhile(status)
            time.sleep(0.01)
        return status


def outline_request(number, points):
    return f"OUTLINE p{number} " + " ".join(f"{x:.2f},{y:.2f}" for x, y in points)


def saw(left, point_count):
    teeth = [(left + i, 9000.01 + i % 2) for i in range(point_count - 2)]
    return teeth + [(teeth[-1][0], 0), (left, 0)]
