#!/usr/bin/env python3
"""Runs the built broker at its limits, on real sockets and a real clock."""
import contextlib
import os
import select
import signal
import socket
import sys
import time

from harness import TIMEOUT, Broker, expect, read_lines, read_waiting

PROGRAM = os.environ["PROGRAM"]
PORT = int(os.environ["PORT"])
RINGS = 256
TOPICS = [f"t{n}" for n in range(32)]
DAY_MS = 86_400_000
MARGIN_MS = 2000  # wide enough for a machine that's busy with other tests


@contextlib.contextmanager
def paused(broker):
    """Whatever is sent meanwhile is all waiting when the broker next reads."""
    broker.process.send_signal(signal.SIGSTOP)
    yield
    broker.process.send_signal(signal.SIGCONT)


def send_during_the_longest_burst(broker, request):
    """Returns the ring that gets the burst."""
    ring = broker.add_ring("long", 20, ["call 0 all"] + [f"{t} {DAY_MS} all" for t in TOPICS[1:]])
    for topic in TOPICS[1:]:
        for n in range(1000):
            broker.publish(f"{topic} {n:014}")
    with paused(broker):
        broker.publisher.send(b"pub call 1")
        broker.publisher.send(request.encode())
    return ring


def add_busy_ring(broker):
    """Adds ring `busy`, and wakes it for one more message than a replay holds."""
    ring = broker.add_ring("busy", 20, [f"{topic} 0 all" for topic in TOPICS])
    for n in range(5001):
        broker.publish(TOPICS[n % 32])
        assert read_lines(ring, 1, size_limit=20) == [TOPICS[n % 32]]
    return ring


def cpu_ticks(broker):
    """Returns the CPU time of the broker's main thread, and that of all its threads."""
    pid, ticks = broker.process.pid, []
    for folder in [f"/proc/{pid}/task/{pid}", f"/proc/{pid}"]:
        with open(f"{folder}/stat") as stat:
            user, system = stat.read().rpartition(")")[2].split()[11:13]
        ticks.append(int(user) + int(system))
    return ticks


def every_ring_gets_one_burst_on_time(broker):
    size_limits = [20 + n * (1472 - 20) // (RINGS - 1) for n in range(RINGS)]
    subscriptions = [f"{topic} {DAY_MS} latest" for topic in TOPICS] + [f"t0 {MARGIN_MS + 500} all"]
    rings = [broker.add_ring(f"r{n}", size, subscriptions) for n, size in enumerate(size_limits)]
    expect(broker.publisher, "ring extra 20", "-too many rings")

    for value in range(100):
        for topic in TOPICS[1:]:
            broker.publish(f"{topic} {value}", accepted=RINGS)
    expect(broker.publisher, "pub t0 ".ljust(65507, "x"), f"+pub 0 {RINGS}")

    published = time.monotonic()
    broker.publish("t0 now", accepted=RINGS)
    assert select.select(rings, [], [], TIMEOUT)[0], "no burst came"
    assert time.monotonic() - published >= 0.5, "a burst came before it was due"

    for n, ring in enumerate(rings):
        assert read_lines(ring, 32, size_limits[n]) == ["t0 now"] + [f"{t} 99" for t in TOPICS[1:]]
        lines = broker.ask(f"report r{n}")
        assert lines[1] == "bursts: 1 in all, 0 late, 0 failed", lines


def a_full_backlog_arrives_whole(broker):
    ring = broker.add_ring("full", 1472, [f"log {DAY_MS} all", "call 0 all"])
    messages = [f"log {n:060}" for n in range(1000)]
    for message in messages:
        broker.publish(message)
    broker.publish("log more", accepted=0, skipped=1)
    broker.publish("call")
    assert read_lines(ring, 1001) == ["call"] + messages


def numbers_show_what_a_slow_ring_lost_of_the_longest_burst(broker):
    ring = broker.add_ring("slow", 20, [f"{topic} {DAY_MS} all" for topic in TOPICS[1:]])
    ring.setsockopt(socket.SOL_SOCKET, socket.SO_RCVBUF, 65536)
    messages = [f"{topic} {n}".ljust(14, ".") for topic in TOPICS[1:] for n in range(1000)]
    for message in messages:
        broker.publish(message)

    expect(ring, f"sub call {DAY_MS} latest", "+sub")
    broker.publish("call 0123456789")
    expect(ring, "number on", "-message too large")
    broker.publish("call 1")
    expect(ring, "number on", "+number")
    expect(ring, "sub call 0 latest", "+sub")

    # A datagram is sent whenever no request is waiting, so the burst is over after these.
    for _ in messages:
        broker.publish("other", accepted=0)
    sent = [f"#{n % 1000:03}\n{line}\n" for n, line in enumerate(["call 1"] + messages, 1)]
    received = read_waiting(ring)
    assert 0 < len(received) < len(sent) and received == sent[: len(received)], received

    broker.publish("call 2")
    assert ring.recv(65536) == b"#002\ncall 2\n"  # the 31,002nd


def a_call_overtakes_the_longest_burst(broker):
    ring = send_during_the_longest_burst(broker, "pub call 2")
    assert read_lines(broker.publisher, 2, size_limit=20) == ["+pub 1 0"] * 2
    lines = read_lines(ring, 10, size_limit=20)
    assert [line for line in lines if line.startswith("call")] == ["call 1", "call 2"], lines


def a_request_is_read_whole_during_a_burst(broker):
    message = "doc " + "x" * 1467
    bob = broker.add_ring("bob", 1472, ["doc 0 all"])
    send_during_the_longest_burst(broker, f"pub {message}")
    assert read_lines(broker.publisher, 2, size_limit=20) == ["+pub 1 0"] * 2
    assert bob.recv(65536).decode() == message + "\n"


def a_report_arrives_once_during_a_burst(broker):
    broker.add_ring("bob", 1472, ["doc 0 all"])
    send_during_the_longest_burst(broker, "report bob")
    assert read_lines(broker.publisher, 6) == ["+pub 1 0"] + broker.ask("report bob")
    broker.publish("other", accepted=0)  # whose reply a second copy would come ahead of


def the_largest_replay_agrees_with_the_bursts(broker):
    add_busy_ring(broker)
    lines = broker.ask("report busy")
    assert lines[1].startswith("bursts: 5001 in all"), lines
    assert "5,000 messages" in lines[2] and lines[2].endswith(" 5,000 wakeups"), lines
    assert lines[3] == "cut short: older messages of the last hour were left out", lines
    assert lines[4] == "costliest: t0 (real bursts: 157 of 5001)", lines
    assert len(lines) == 6 + len(TOPICS), lines


def a_request_overtakes_the_largest_reports(broker):
    ring, count = add_busy_ring(broker), 24
    with broker.connect() as developer:
        with paused(broker):
            for _ in range(count):
                developer.send(b"report busy")
            developer.send(b"pub t0")
        lines = read_lines(developer, count * (6 + len(TOPICS)) + 1)
    replies = [line for line in lines if line.startswith("+")]
    assert sorted(replies) == ["+pub 1 0"] + ["+report busy 37"] * count, replies
    assert replies[-1] != "+pub 1 0", "the publication waited for every report"
    assert read_lines(ring, 1, size_limit=20) == ["t0"]


def the_largest_plan_agrees_with_a_try_and_a_report(broker):
    ring = add_busy_ring(broker)
    caps = " ".join(f"{topic} {DAY_MS}" for topic in TOPICS)
    plan = broker.ask(f"plan busy 0 {caps}")
    assert plan[0] == "+plan busy 36" and plan[2].startswith("cut short: "), plan
    assert plan[3:5] == ["budget: 1 wakeup", "planned: 1 wakeup, saves 4,999"], plan
    pairs = [line.split()[1:3] for line in plan[5:]]
    assert [topic for topic, _ in pairs] == sorted(TOPICS), plan
    tried = broker.ask("try busy " + " ".join(f"{topic} {ms}" for topic, ms in pairs))
    assert tried == ["+try busy 3"] + plan[1:3] + ["tried: 1 wakeup, saves 4,999"], tried
    for line in plan[5:]:
        expect(ring, line, "+sub")
    assert broker.ask("report busy")[2].endswith(" 1 wakeup")


def the_longest_questions_are_refused(broker):
    broker.add_ring("ann", 20, ["t0 0 all"])
    for start in ["try ann", "plan ann 0"]:
        expect(broker.publisher, (start + " t0 0" * 13_100)[:65507], "-bad request")


def replays_leave_the_main_thread_free(broker):
    """Compares CPU times, since a busy machine makes any measure of delay unreliable."""
    add_busy_ring(broker)
    for question, count in [("report busy", 500), ("plan busy 0", 50)]:
        main_before, all_before = cpu_ticks(broker)
        for _ in range(count):
            broker.ask(question)
        main_after, all_after = cpu_ticks(broker)
        on_main, in_all = main_after - main_before, all_after - all_before
        assert on_main < in_all * 2 / 3, (question, on_main, in_all)


def replays_leave_most_of_a_single_cpu_free(broker):
    add_busy_ring(broker)
    started, ticks_before = time.monotonic(), cpu_ticks(broker)[1]
    for _ in range(30):
        broker.ask("plan busy 0")
    busy = (cpu_ticks(broker)[1] - ticks_before) / os.sysconf("SC_CLK_TCK")
    assert busy < (time.monotonic() - started) / 2, busy


def run(cases, **process_options):
    """Each case begins with no rings, so they can run in any order."""
    with Broker(PROGRAM, PORT, MARGIN_MS, **process_options) as broker:
        for case in cases:
            case(broker)
            broker.forget_rings()
        broker.stop(signal.SIGTERM)


run([
    every_ring_gets_one_burst_on_time,
    a_full_backlog_arrives_whole,
    numbers_show_what_a_slow_ring_lost_of_the_longest_burst,
    a_call_overtakes_the_longest_burst,
    a_request_is_read_whole_during_a_burst,
    a_report_arrives_once_during_a_burst,
    the_largest_replay_agrees_with_the_bursts,
    a_request_overtakes_the_largest_reports,
    the_largest_plan_agrees_with_a_try_and_a_report,
    the_longest_questions_are_refused,
])

if sys.platform == "linux":
    cpus = os.sched_getaffinity(0)
    if len(cpus) > 1:  # With only one, a replay runs on the main thread.
        run([replays_leave_the_main_thread_free])
    run(
        [the_largest_replay_agrees_with_the_bursts, replays_leave_most_of_a_single_cpu_free],
        preexec_fn=lambda: os.sched_setaffinity(0, {min(cpus)}),
    )
