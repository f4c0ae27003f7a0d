#!/usr/bin/env python3
"""Starts and stops the built broker, with real sockets and signals."""
import os
import re
import signal
import subprocess
import time

from harness import Broker, read_waiting

PROGRAM = os.environ["PROGRAM"]
PORT = int(os.environ["PORT"])


def the_first_line_gives_the_port(asked):
    with Broker(PROGRAM, asked) as broker:
        assert broker.first_line == f"listening on 127.0.0.1:{broker.port}\n", broker.first_line
        assert broker.port != 0 and asked in (0, broker.port), broker.first_line
        broker.add_ring("a", 20)


def a_shutdown_counts_what_it_drops(log_ms, go_at, stop_at):
    with Broker(PROGRAM, PORT, margin_ms=500, stderr=subprocess.PIPE) as broker:
        rings = [broker.add_ring(f"r{n}", 20, [f"log {log_ms} all", "go 0 all"]) for n in range(255)]
        start = time.monotonic()
        for n in range(300):
            broker.publish(f"log {n:010}", accepted=255)
        if go_at:
            time.sleep(max(start + go_at - time.monotonic(), 0))
            broker.publish("go 1", accepted=255)
        time.sleep(max(start + stop_at - time.monotonic(), 0))

        log = broker.stop(signal.SIGTERM)
        logged = re.fullmatch(r"stopping with (\d+) unsent messages\n", log)
        assert logged, log
        arrived = sum(datagram.count("\n") for ring in rings for datagram in read_waiting(ring))
        assert int(logged[1]) + arrived == (76_755 if go_at else 76_500), (log, arrived)


the_first_line_gives_the_port(PORT)
the_first_line_gives_the_port(0)
a_shutdown_counts_what_it_drops(2000, None, 1.55)
a_shutdown_counts_what_it_drops(2000, None, 1)
a_shutdown_counts_what_it_drops(60000, 1, 1.05)
