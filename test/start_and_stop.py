#!/usr/bin/env python3
"""Starts and stops the built broker, with real sockets and signals."""
import os
import re
import signal
import subprocess
import time

from harness import HOST, TIMEOUT, Broker, read_waiting

PROGRAM = os.environ["PROGRAM"]
PORT = int(os.environ["PORT"])


def fail_to_start(*arguments):
    """Returns the exit code, and what was said on standard error."""
    ended = subprocess.run([PROGRAM, *arguments], capture_output=True, text=True, timeout=TIMEOUT)
    assert ended.stdout == "", ended
    return ended.returncode, ended.stderr


def bad_arguments_are_refused():
    assert fail_to_start() == (2, "wakeups: --listen is needed (see --help)\n")
    ended = fail_to_start("--listen", f"{HOST}:{PORT}", "--margin", "25h")
    assert ended == (2, "wakeups: --margin must be 0s to 24h (see --help)\n"), ended


def a_second_broker_leaves_the_address_to_the_first():
    with Broker(PROGRAM, PORT) as broker:
        code, error = fail_to_start("--listen", f"{HOST}:{PORT}")
        assert code == 1 and "already in use" in error, (code, error)
        broker.add_ring("a", 20)


def the_first_line_gives_the_port(asked):
    with Broker(PROGRAM, asked) as broker:
        assert broker.first_line == f"listening on 127.0.0.1:{broker.port}\n", broker.first_line
        assert broker.port != 0 and asked in (0, broker.port), broker.first_line
        broker.add_ring("a", 20)


def a_shutdown_counts_what_it_drops(log_ms, go_at, stop_at):
    with Broker(PROGRAM, PORT, margin_ms=500, stderr=subprocess.PIPE) as broker:
        subscriptions = [f"log {log_ms} all", "go 0 all"]
        rings = [broker.add_ring(f"r{n}", 20, subscriptions) for n in range(255)]
        start = time.monotonic()
        for n in range(300):
            broker.publish(f"log {n:010}", accepted=255)
        if go_at:
            time.sleep(max(start + go_at - time.monotonic(), 0))
            broker.publish("go 1", accepted=255)
        time.sleep(max(start + stop_at - time.monotonic(), 0))

        log = broker.stop(signal.SIGTERM)
        logged = re.fullmatch(r"stopping with (\d+) unsent messages\n", log)
        assert logged, log
        arrived = sum(datagram.count("\n") for ring in rings for datagram in read_waiting(ring))
        assert int(logged[1]) + arrived == (76_755 if go_at else 76_500), (log, arrived)


def a_shutdown_counts_no_value_that_was_replaced_or_skipped():
    with Broker(PROGRAM, PORT, stderr=subprocess.PIPE) as broker:
        a = broker.add_ring("a", 20, ["hr 60000 latest", "log 60000 all"])
        b = broker.add_ring("b", 64, ["log 60000 all"])
        for message in ["hr 1", "hr 2", "hr 3"]:
            broker.publish(message)
        broker.publish("log 1", accepted=2)
        broker.publish("log " + "x" * 20, accepted=1, skipped=1)

        log = broker.stop(signal.SIGINT)
        assert log == "stopping with 4 unsent messages\n", log
        assert read_waiting(a) == [] and read_waiting(b) == []


bad_arguments_are_refused()
a_second_broker_leaves_the_address_to_the_first()
the_first_line_gives_the_port(PORT)
the_first_line_gives_the_port(0)
a_shutdown_counts_what_it_drops(2000, None, 1.55)
a_shutdown_counts_what_it_drops(2000, None, 1)
a_shutdown_counts_what_it_drops(60000, 1, 1.05)
a_shutdown_counts_no_value_that_was_replaced_or_skipped()
