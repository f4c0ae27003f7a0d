#!/usr/bin/env python3
"""Runs the built broker at its limits, on real sockets and a real clock."""
import os
import select
import signal
import socket
import subprocess
import sys
import time

ADDRESS = ("127.0.0.1", int(os.environ["PORT"]))
RINGS = 256
TOPICS = [f"t{n}" for n in range(32)]
DAY_MS = 86_400_000
MARGIN_MS = 2000  # wide enough for a machine that's busy with other tests


def connect():
    client = socket.socket(socket.AF_INET, socket.SOCK_DGRAM)
    client.connect(ADDRESS)
    client.settimeout(20)
    return client


def expect(client, request, reply):
    client.send(request.encode())
    got = client.recv(65536).decode()
    assert got == reply + "\n", (request[:40], got)


def read_lines(ring, size_limit, count):
    lines = []
    while len(lines) < count:
        datagram = ring.recv(65536)
        assert len(datagram) <= size_limit and datagram.endswith(b"\n"), datagram
        lines += datagram.decode().splitlines()
    return lines


def ask(question):
    with connect() as developer:
        developer.send(question.encode())
        lines = read_lines(developer, 1472, 1)
        return lines + read_lines(developer, 1472, int(lines[0].split()[2]) + 1 - len(lines))


def report(name):
    return ask(f"report {name}")


def every_ring_gets_one_burst_on_time(publisher):
    rings = [(connect(), 20 + n * (1472 - 20) // (RINGS - 1)) for n in range(RINGS)]
    for n, (ring, size_limit) in enumerate(rings):
        expect(ring, f"ring r{n} {size_limit}", "+ring")
        for topic in TOPICS:
            expect(ring, f"sub {topic} {DAY_MS} latest", "+sub")
        expect(ring, f"sub t0 {MARGIN_MS + 500} all", "+sub")
    expect(publisher, "ring extra 20", "-too many rings")

    for value in range(100):
        for topic in TOPICS[1:]:
            expect(publisher, f"pub {topic} {value}", f"+pub {RINGS} 0")
    expect(publisher, "pub t0 ".ljust(65507, "x"), f"+pub 0 {RINGS}")

    published = time.monotonic()
    expect(publisher, "pub t0 now", f"+pub {RINGS} 0")
    assert select.select([ring for ring, _ in rings], [], [], 20)[0], "no burst came"
    assert time.monotonic() - published >= 0.5, "a burst came before it was due"

    for n, (ring, size_limit) in enumerate(rings):
        assert read_lines(ring, size_limit, 32) == ["t0 now"] + [f"{t} 99" for t in TOPICS[1:]]
        lines = report(f"r{n}")
        assert lines[1] == "bursts: 1 in all, 0 late, 0 failed", lines
        expect(publisher, f"forget r{n}", "+forget")
        ring.close()


def a_full_backlog_arrives_whole(publisher):
    with connect() as ring:
        expect(ring, "ring full 1472", "+ring")
        expect(ring, f"sub log {DAY_MS} all", "+sub")
        expect(ring, "sub call 0 all", "+sub")
        messages = [f"log {n:060}" for n in range(1000)]
        for message in messages:
            expect(publisher, f"pub {message}", "+pub 1 0")
        expect(publisher, "pub log more", "+pub 0 1")
        expect(publisher, "pub call", "+pub 1 0")
        assert read_lines(ring, 1472, 1001) == ["call"] + messages
        expect(publisher, "forget full", "+forget")


def numbers_show_what_a_slow_ring_lost_of_the_longest_burst(publisher):
    with connect() as ring:
        ring.setsockopt(socket.SOL_SOCKET, socket.SO_RCVBUF, 65536)
        expect(ring, "ring slow 20", "+ring")
        for topic in TOPICS[1:]:
            expect(ring, f"sub {topic} {DAY_MS} all", "+sub")
        messages = [f"{topic} {n}".ljust(14, ".") for topic in TOPICS[1:] for n in range(1000)]
        for message in messages:
            expect(publisher, f"pub {message}", "+pub 1 0")

        expect(ring, f"sub call {DAY_MS} latest", "+sub")
        expect(publisher, "pub call 0123456789", "+pub 1 0")
        expect(ring, "number on", "-message too large")
        expect(publisher, "pub call 1", "+pub 1 0")
        expect(ring, "number on", "+number")
        expect(ring, "sub call 0 latest", "+sub")

        # A datagram is sent whenever no request is waiting, so the burst is over after these.
        for _ in messages:
            expect(publisher, "pub other", "+pub 0 0")
        sent = [f"#{n % 1000:03}\n{line}\n" for n, line in enumerate(["call 1"] + messages, 1)]
        received = []
        while select.select([ring], [], [], 0)[0]:
            received.append(ring.recv(65536).decode())
        assert 0 < len(received) < len(sent) and received == sent[: len(received)], received

        expect(publisher, "pub call 2", "+pub 1 0")
        assert ring.recv(65536) == b"#002\ncall 2\n"  # the 31,002nd
        expect(publisher, "forget slow", "+forget")


def send_during_the_longest_burst(publisher, broker, ring, request):
    expect(ring, "ring long 20", "+ring")
    expect(ring, "sub call 0 all", "+sub")
    for topic in TOPICS[1:]:
        expect(ring, f"sub {topic} {DAY_MS} all", "+sub")
        for n in range(1000):
            expect(publisher, f"pub {topic} {n:014}", "+pub 1 0")
    broker.send_signal(signal.SIGSTOP)  # so that the request is waiting when the burst begins
    publisher.send(b"pub call 1")
    publisher.send(request.encode())
    broker.send_signal(signal.SIGCONT)


def a_call_overtakes_the_longest_burst(publisher, broker):
    with connect() as ring:
        send_during_the_longest_burst(publisher, broker, ring, "pub call 2")
        assert read_lines(publisher, 20, 2) == ["+pub 1 0"] * 2
        lines = read_lines(ring, 20, 10)
        assert [line for line in lines if line.startswith("call")] == ["call 1", "call 2"], lines
        expect(publisher, "forget long", "+forget")


def a_request_is_read_whole_during_a_burst(publisher, broker):
    message = "doc " + "x" * 1467
    with connect() as ring, connect() as bob:
        expect(bob, "ring bob 1472", "+ring")
        expect(bob, "sub doc 0 all", "+sub")
        send_during_the_longest_burst(publisher, broker, ring, f"pub {message}")
        assert read_lines(publisher, 20, 2) == ["+pub 1 0"] * 2
        assert bob.recv(65536).decode() == message + "\n"
        expect(publisher, "forget long", "+forget")
        expect(publisher, "forget bob", "+forget")


def a_report_arrives_once_during_a_burst(publisher, broker):
    with connect() as ring, connect() as bob:
        expect(bob, "ring bob 1472", "+ring")
        expect(bob, "sub doc 0 all", "+sub")
        send_during_the_longest_burst(publisher, broker, ring, "report bob")
        assert read_lines(publisher, 1472, 6) == ["+pub 1 0"] + report("bob")
        expect(publisher, "forget long", "+forget")  # which a second copy would come ahead of
        expect(publisher, "forget bob", "+forget")


def the_largest_replay_agrees_with_the_bursts(publisher, ring):
    expect(ring, "ring busy 20", "+ring")
    for topic in TOPICS:
        expect(ring, f"sub {topic} 0 all", "+sub")
    for n in range(5001):
        expect(publisher, f"pub {TOPICS[n % 32]}", "+pub 1 0")
        assert read_lines(ring, 20, 1) == [TOPICS[n % 32]]
    lines = report("busy")
    assert lines[1].startswith("bursts: 5001 in all"), lines
    assert "5,000 messages" in lines[2] and lines[2].endswith(" 5,000 wakeups"), lines
    assert lines[3] == "cut short: older messages of the last hour were left out", lines
    assert lines[4] == "costliest: t0 (real bursts: 157 of 5001)", lines
    assert len(lines) == 6 + len(TOPICS), lines


def a_request_overtakes_the_largest_reports(broker, ring):
    """Relies on the history that ring `busy` was left with."""
    count = 24
    with connect() as developer:
        broker.send_signal(signal.SIGSTOP)  # so that the requests are all waiting to be read
        for _ in range(count):
            developer.send(b"report busy")
        developer.send(b"pub t0")
        broker.send_signal(signal.SIGCONT)
        lines = read_lines(developer, 1472, count * (6 + len(TOPICS)) + 1)
    replies = [line for line in lines if line.startswith("+")]
    assert sorted(replies) == ["+pub 1 0"] + ["+report busy 37"] * count, replies
    assert replies[-1] != "+pub 1 0", "the publication waited for every report"
    assert read_lines(ring, 20, 1) == ["t0"]


def the_largest_plan_agrees_with_a_try_and_a_report(ring):
    """Relies on the history that ring `busy` was left with, and relaxes its subscriptions."""
    caps = " ".join(f"{topic} {DAY_MS}" for topic in TOPICS)
    plan = ask(f"plan busy 0 {caps}")
    assert plan[0] == "+plan busy 36" and plan[2].startswith("cut short: "), plan
    assert plan[3:5] == ["budget: 1 wakeup", "planned: 1 wakeup, saves 4,999"], plan
    pairs = [line.split()[1:3] for line in plan[5:]]
    assert [topic for topic, _ in pairs] == sorted(TOPICS), plan
    tried = ask("try busy " + " ".join(f"{topic} {ms}" for topic, ms in pairs))
    assert tried == ["+try busy 3"] + plan[1:3] + ["tried: 1 wakeup, saves 4,999"], tried
    for line in plan[5:]:
        expect(ring, line, "+sub")
    assert report("busy")[2].endswith(" 1 wakeup")


def the_longest_questions_are_refused(developer):
    for start in ["try busy", "plan busy 0"]:
        expect(developer, (start + " t0 0" * 13_100)[:65507], "-bad request")


def cpu_ticks(broker):
    """Returns the CPU time of the broker's main thread, and that of all its threads."""
    ticks = []
    for folder in [f"/proc/{broker.pid}/task/{broker.pid}", f"/proc/{broker.pid}"]:
        with open(f"{folder}/stat") as stat:
            user, system = stat.read().rpartition(")")[2].split()[11:13]
        ticks.append(int(user) + int(system))
    return ticks


def replays_leave_the_main_thread_free(broker, question, count):
    """Compares CPU times, since a busy machine makes any measure of delay unreliable."""
    main_before, all_before = cpu_ticks(broker)
    for _ in range(count):
        ask(question)
    main_after, all_after = cpu_ticks(broker)
    on_main, in_all = main_after - main_before, all_after - all_before
    assert on_main < in_all * 2 / 3, (on_main, in_all)


def replays_leave_most_of_a_single_cpu_free(publisher):
    cpu = min(os.sched_getaffinity(0))
    with subprocess.Popen(
        command, stdout=subprocess.PIPE, preexec_fn=lambda: os.sched_setaffinity(0, {cpu})
    ) as broker, connect() as ring:
        try:
            broker.stdout.readline()
            the_largest_replay_agrees_with_the_bursts(publisher, ring)
            started, ticks_before = time.monotonic(), cpu_ticks(broker)[1]
            for _ in range(30):
                ask("plan busy 0")
            busy = (cpu_ticks(broker)[1] - ticks_before) / os.sysconf("SC_CLK_TCK")
            assert busy < (time.monotonic() - started) / 2, busy
        finally:
            broker.kill()


command = [os.environ["PROGRAM"], "--listen", "%s:%d" % ADDRESS, "--margin", f"{MARGIN_MS}ms"]
with subprocess.Popen(command, stdout=subprocess.PIPE) as broker, connect() as publisher:
    try:
        assert broker.stdout.readline().startswith(b"listening on ")
        every_ring_gets_one_burst_on_time(publisher)
        a_full_backlog_arrives_whole(publisher)
        numbers_show_what_a_slow_ring_lost_of_the_longest_burst(publisher)
        a_call_overtakes_the_longest_burst(publisher, broker)
        a_request_is_read_whole_during_a_burst(publisher, broker)
        a_report_arrives_once_during_a_burst(publisher, broker)
        with connect() as ring:  # stays open, so that no developer is given the ring's port
            the_largest_replay_agrees_with_the_bursts(publisher, ring)
            a_request_overtakes_the_largest_reports(broker, ring)
            # With one CPU, a replay takes turns on the main thread.
            if sys.platform == "linux" and len(os.sched_getaffinity(0)) > 1:
                replays_leave_the_main_thread_free(broker, "report busy", 500)
                replays_leave_the_main_thread_free(broker, "plan busy 0", 50)
            the_largest_plan_agrees_with_a_try_and_a_report(ring)
        the_longest_questions_are_refused(publisher)
        broker.terminate()
        assert broker.wait(20) == 0
    finally:
        broker.kill()

if sys.platform == "linux":
    with connect() as publisher:
        replays_leave_most_of_a_single_cpu_free(publisher)
