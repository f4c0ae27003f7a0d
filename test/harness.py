"""Starts the built broker and talks to it, for the scripts in test/ and slow/."""
import contextlib
import socket
import subprocess

HOST = "127.0.0.1"
TIMEOUT = 20  # in seconds, which is enough for a machine that's busy with other tests
MAX_DATAGRAM_SIZE = 1472


class Broker(contextlib.ExitStack):
    """A broker's process and its clients' sockets, which all end with the `with` block."""

    def __init__(self, program, port, margin_ms=None, **process_options):
        super().__init__()
        command = [program, "--listen", f"{HOST}:{port}"]
        if margin_ms is not None:
            command += ["--margin", f"{margin_ms}ms"]
        self.process = self.enter_context(
            subprocess.Popen(command, stdout=subprocess.PIPE, text=True, **process_options)
        )
        self.callback(self.process.kill)
        self.first_line = self.process.stdout.readline()
        self.port = int(self.first_line.rpartition(":")[2])
        self.rings = {}
        self.publisher = self.connect()

    def connect(self):
        client = self.enter_context(socket.socket(socket.AF_INET, socket.SOCK_DGRAM))
        client.setsockopt(socket.SOL_SOCKET, socket.SO_RCVBUF, 4 << 20)
        client.connect((HOST, self.port))
        client.settimeout(TIMEOUT)
        return client

    def add_ring(self, name, size_limit, subscriptions=()):
        ring = self.rings[name] = self.connect()
        expect(ring, f"ring {name} {size_limit}", "+ring")
        for subscription in subscriptions:
            expect(ring, f"sub {subscription}", "+sub")
        return ring

    def forget_rings(self):
        for name, ring in self.rings.items():
            expect(self.publisher, f"forget {name}", "+forget")
            ring.close()
        self.rings.clear()

    def publish(self, message, accepted=1, skipped=0):
        expect(self.publisher, f"pub {message}", f"+pub {accepted} {skipped}")

    def ask(self, question):
        """Returns the answer's lines."""
        with self.connect() as developer:
            developer.send(question.encode())
            lines = read_lines(developer, 1)
            return lines + read_lines(developer, int(lines[0].split()[2]) + 1 - len(lines))

    def stop(self, signal):
        """Returns what it logged, if it was started with a pipe for that."""
        self.process.send_signal(signal)
        output, log = self.process.communicate(timeout=TIMEOUT)
        assert self.process.returncode == 0 and output == "", (output, log)
        return log


def expect(client, request, reply):
    client.send(request.encode())
    got = client.recv(65536).decode()
    assert got == reply + "\n", (request[:40], got)


def read_lines(client, count, size_limit=MAX_DATAGRAM_SIZE):
    """Reads datagrams until they've had at least that many lines."""
    lines = []
    while len(lines) < count:
        datagram = client.recv(65536)
        assert len(datagram) <= size_limit and datagram.endswith(b"\n"), datagram
        lines += datagram.decode().splitlines()
    return lines


def read_waiting(client):
    """Returns the datagrams that have already come."""
    client.setblocking(False)
    datagrams = []
    with contextlib.suppress(BlockingIOError):
        while True:
            datagrams.append(client.recv(65536).decode())
    client.settimeout(TIMEOUT)
    return datagrams
