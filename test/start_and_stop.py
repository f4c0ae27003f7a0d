#!/usr/bin/env python3
"""Starts and stops the built broker, with real sockets and signals."""
import contextlib
import os
import re
import socket
import subprocess
import time

PORT = int(os.environ["PORT"])


class Broker(contextlib.ExitStack):
    def __init__(self, port):
        super().__init__()
        command = [os.environ["PROGRAM"], "--listen", f"127.0.0.1:{port}", "--margin", "500ms"]
        self.process = self.enter_context(
            subprocess.Popen(command, stdout=subprocess.PIPE, stderr=subprocess.PIPE, text=True)
        )
        self.callback(self.process.kill)
        self.first_line = self.process.stdout.readline()

    def connect(self, port):
        client = self.enter_context(socket.socket(socket.AF_INET, socket.SOCK_DGRAM))
        client.setsockopt(socket.SOL_SOCKET, socket.SO_RCVBUF, 4 << 20)
        client.connect(("127.0.0.1", port))
        client.settimeout(20)
        return client


def expect(client, request, reply):
    client.send(request.encode())
    got = client.recv(65536).decode()
    assert got == reply + "\n", (request, got)


def count_arrivals(ring):
    ring.setblocking(False)
    count = 0
    with contextlib.suppress(BlockingIOError):
        while True:
            count += ring.recv(65536).count(b"\n")
    return count


def a_shutdown_counts_what_it_drops(log_ms, go_at, stop_at):
    with Broker(PORT) as broker:
        rings = [broker.connect(PORT) for _ in range(255)]
        for n, ring in enumerate(rings):
            expect(ring, f"ring r{n} 20", "+ring")
            expect(ring, f"sub log {log_ms} all", "+sub")
            expect(ring, "sub go 0 all", "+sub")
        publisher, start = broker.connect(PORT), time.monotonic()
        for n in range(300):
            expect(publisher, f"pub log {n:010}", "+pub 255 0")
        if go_at:
            time.sleep(max(start + go_at - time.monotonic(), 0))
            expect(publisher, "pub go 1", "+pub 255 0")
        time.sleep(max(start + stop_at - time.monotonic(), 0))

        broker.process.terminate()
        output, log = broker.process.communicate(timeout=20)
        assert broker.process.returncode == 0 and output == "", output
        logged = re.fullmatch(r"stopping with (\d+) unsent messages\n", log)
        assert logged, log
        arrived = sum(count_arrivals(ring) for ring in rings)
        assert int(logged[1]) + arrived == (76_755 if go_at else 76_500), (log, arrived)


def the_first_line_gives_the_port(asked):
    with Broker(asked) as broker:
        printed = re.fullmatch(r"listening on 127\.0\.0\.1:(\d+)\n", broker.first_line)
        port = int(printed[1])
        assert port != 0 and asked in (0, port), broker.first_line
        expect(broker.connect(port), "ring a 20", "+ring")


a_shutdown_counts_what_it_drops(2000, None, 1.55)
a_shutdown_counts_what_it_drops(2000, None, 1)
a_shutdown_counts_what_it_drops(60000, 1, 1.05)
the_first_line_gives_the_port(PORT)
the_first_line_gives_the_port(0)
