#!/usr/bin/env python3
"""Times urgent messages in the built broker while it's busy: slow/on_time.py tmp/main [WORD]

It needs a quiet Linux machine whose net.core.rmem_max is 4 MiB, so the gate doesn't run it.
"""
import multiprocessing
import pathlib
import socket
import struct
import sys
import time

sys.path.insert(0, str(pathlib.Path(__file__).resolve().parent.parent / "test"))
from harness import HOST, Broker, read_lines

RUNS = 5
SO_TIMESTAMPNS = 35
ON_TIME = "bursts: 1 in all, 0 late, 0 failed"


class TimedBroker(Broker):
    """The kernel notes when each of its clients gets a datagram."""

    def __init__(self, margin_ms):
        # On port 0, the broker would have less room for unread requests.
        with socket.socket(socket.AF_INET, socket.SOCK_DGRAM) as probe:
            probe.bind((HOST, 0))
            _, port = probe.getsockname()
        super().__init__(sys.argv[1], port, margin_ms)

    def connect(self):
        client = super().connect()
        client.setsockopt(socket.SOL_SOCKET, SO_TIMESTAMPNS, 1)
        return client

    def bursts(self, name):
        return self.ask(f"report {name}")[1]


def hear(client):
    """Returns the next datagram's lines, and when the kernel got it."""
    datagram, [(_, _, stamp)], _, _ = client.recvmsg(65536, 64)
    seconds, nanoseconds = struct.unpack("ll", stamp)
    return datagram.decode().splitlines(), seconds + nanoseconds / 1e9


def sleep_until(moment):
    time.sleep(max(moment - time.time(), 0))


class Flurry:
    def __init__(self, broker, count=300):
        self.broker = broker
        self.rings = [broker.add_ring(f"r{n}", 20, ["log 2000 all"]) for n in range(255)]
        self.logs = [f"log {n:010}" for n in range(count)]
        self.start = time.time()
        for log in self.logs:
            broker.publish(log, accepted=255)

    def expect_every_log(self):
        for ring in self.rings:
            assert read_lines(ring, len(self.logs)) == self.logs

    def expect_none_late(self):
        for n in range(len(self.rings)):
            assert (bursts := self.broker.bursts(f"r{n}")) == ON_TIME, bursts


def time_a_call(broker, ring):
    """Returns how many milliseconds it took."""
    sent = time.time()
    broker.publish("call 1")
    lines, arrived = hear(ring)
    assert lines == ["call 1"], lines
    return (arrived - sent) * 1000


def a_call_during_the_flurry():
    with TimedBroker(500) as broker:
        ring = broker.add_ring("u", 20, ["call 100 all"])
        flurry = Flurry(broker)
        sleep_until(flurry.start + 1.51)
        assert (took := time_a_call(broker, ring)) <= 100, took
        flurry.expect_every_log()
        flurry.expect_none_late()
        assert broker.bursts("u") == ON_TIME
        return took


def a_call_during_an_overload():
    with TimedBroker(10) as broker:
        ring = broker.add_ring("u", 20, ["call 20 all"])
        flurry = Flurry(broker, 1000)
        sleep_until(flurry.start + 2.01)
        took = time_a_call(broker, ring)
        flurry.expect_every_log()
        assert took <= 20 or ", 1 late " in broker.bursts("u"), took
        return took


def flood(client, start, end):
    sleep_until(start)
    while time.time() < end:
        client.send(b"pub nobody 1")


def a_flood_during_the_flurry():
    with TimedBroker(500) as broker:
        flurry = Flurry(broker)
        times = (flurry.start + 1.4, flurry.start + 2.2)
        flooder = multiprocessing.get_context("fork").Process(
            target=flood, args=(broker.connect(), *times)
        )
        flooder.start()
        flooder.join()
        last_arrivals = [hear(flurry.rings[-1])[1] for _ in flurry.logs]
        flurry.expect_none_late()
        flurry.rings.pop()
        flurry.expect_every_log()
        return (last_arrivals[-1] - flurry.start - 1.5) * 1000


def a_call_ahead_of_short_messages(rounds=10):
    topics = [f"t{n}" for n in range(31)]
    with TimedBroker(10) as broker:
        subscriptions = ["call 200 all"] + [f"{topic} 600000 all" for topic in topics]
        rings = [broker.add_ring(f"r{n}", 1472, subscriptions) for n in range(256)]
        others = [f"{topic} 1" for topic in topics] * rounds
        for message in others:
            broker.publish(message, accepted=256)
        sent = time.time()
        broker.publish("call 1", accepted=256)
        time.sleep(0.3)
        took = 0
        for ring in rings:
            lines, arrived = hear(ring)
            took = max(took, (arrived - sent) * 1000)
            assert lines + read_lines(ring, 1 + len(others) - len(lines)) == ["call 1"] + others
        assert took <= 200, took
        assert all(broker.bursts(f"r{n}") == ON_TIME for n in range(256))
        return took


def a_call_ahead_of_full_backlogs():
    return a_call_ahead_of_short_messages(1000)


def a_call_behind_questions():
    took = 0
    with TimedBroker(10) as broker:
        for n in range(255):
            broker.add_ring(f"r{n}", 20, ["motion 3600000 latest"])
        ring = broker.add_ring("u", 20, ["call 20 all"])
        for _ in range(5000):
            broker.publish("motion 1", accepted=255)
        developer = broker.connect()
        for command, operands in [("report", ""), ("plan", " 0"), ("try", " motion 0")]:
            for n in range(200):
                developer.send(f"{command} r{n}{operands}".encode())
            took = max(took, time_a_call(broker, ring))
            for n in range(200):
                lines, _ = hear(developer)
                assert lines[0].startswith(f"+{command} r{n} "), lines
                assert any(line.startswith("replayed: 5,000 messages") for line in lines), lines
    assert took <= 20, took
    return took


CASES = [
    a_call_during_the_flurry,
    a_call_during_an_overload,
    a_flood_during_the_flurry,
    a_call_ahead_of_short_messages,
    a_call_ahead_of_full_backlogs,
    a_call_behind_questions,
]

for case in CASES:
    if all(word in case.__name__ for word in sys.argv[2:]):
        print(case.__name__, *(f"{case():.1f}ms" for _ in range(RUNS)), flush=True)
