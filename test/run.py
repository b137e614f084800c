#!/usr/bin/env python3
"""Tries the built server over real sockets. PROGRAM is its path, and PORT is a free port."""
import os
import resource
import select
import signal
import socket
import subprocess
import time

PORT = int(os.environ["PORT"])
FEW_FILES = 128


class Client:
    def __init__(self):
        self.socket = socket.create_connection(("127.0.0.1", PORT), timeout=30)
        self.stream = self.socket.makefile("rw")

    def send(self, line):
        self.stream.write(line + "\n")
        self.stream.flush()

    def read(self):
        return self.stream.readline().rstrip("\n")

    def hang_up(self):
        """Stops sending, and returns all that arrives before the server closes its side."""
        self.socket.shutdown(socket.SHUT_WR)
        with self.socket, self.stream:
            return self.stream.read()

    def expect(self, line, expected="OK"):
        self.send(line)
        reply = self.read()
        assert reply == expected, f"{line[:60]}: got {reply!r}, expected {expected!r}"


def start_ride():
    """Loads a tariff with no night and hires the taxi. Returns the client that did so."""
    client = Client()
    client.expect("TARIFF flag_fall=100 slow_kmh=10 per_km=40 per_minute=6")
    client.expect("HIRE", "OK ride=1")
    return client


def many_clients(_server):
    """A hundred clients each stream a minute at 60 km/h, and poll after every second."""
    app = start_ride()
    clients = [Client() for _ in range(100)]
    for _ in range(60):
        for client in clients:
            client.send("PULSES 60\nFARE")
        for client in clients:
            assert client.read() == "OK implausible_seconds=0"
            assert client.read().startswith("OK status=hired ")
    app.expect("END", "OK status=ended ride=1 fare=4100 seconds=6000 implausible_seconds=0")


def largest_ride(_server):
    """Thirty days at the highest prices, in lines of the greatest length, with every extra."""
    app = Client()
    app.expect(
        "TARIFF flag_fall=100000 slow_kmh=1 per_km=100000 per_minute=100000"
        " night=22:00-06:00 night_per_km=100000 night_per_minute=100000"
    )
    app.expect("CALIBRATION 1000000")
    app.expect("HIRE", "OK ride=1")
    day = "PULSES" + " 0" * 2039 + " 55556x84361"
    assert len(day) == 4096
    for _ in range(30):
        app.expect(day, "OK implausible_seconds=0")
    app.expect("PULSES 0", "ERR ride_too_long")
    for _ in range(100):
        app.expect(f"EXTRA {'x' * 64} 100000")

    app.send("RECEIPT")
    head = dict(field.split("=") for field in app.read().split()[1:])
    rupees = [int(app.read().split("rupees=")[1]) for _ in range(int(head["items"]))]
    assert rupees == [
        100000,
        30 * (16 * 3600 - 2039) * 55556 // 10,
        30 * 2039 * 100000 // 60,
        30 * 8 * 3600 * 55556 // 10,
    ] + [100000] * 100, rupees
    assert sum(rupees) == int(head["fare"])


def longest_receipt(_server):
    """Thirty days that fall short of the highest minimum, with every kind of item."""
    app = Client()
    app.expect(
        "TARIFF minimum=100000 flag_fall=100 slow_kmh=10 per_km=1 per_minute=1"
        " night=22:00-06:00 night_per_km=2 night_per_minute=2"
    )
    app.expect("HIRE", "OK ride=1")
    for _ in range(30):
        app.expect("PULSES" + " 0x1800 60x1800" * 24, "OK implausible_seconds=0")
    for _ in range(100):
        app.expect(f"EXTRA {'x' * 64} 100000")
    app.expect("END", "OK status=ended ride=1 fare=10100000 seconds=2592000 implausible_seconds=0")

    # Each hour has 30 km and 30 slow minutes, so each of the four items comes to 14,400 rupees.
    app.send("RECEIPT")
    head, *items = app.hang_up().splitlines()
    assert head.startswith("OK items=106 "), head
    rupees = [int(item.split("rupees=")[1]) for item in items]
    assert rupees == [100] + [14400] * 4 + [42300] + [100000] * 100, rupees


def replayed_ride(_server):
    """An hour's lines all count if they're sent at once, and the client then reads to the end."""
    app = start_ride()
    wheel = Client()
    wheel.send("\n".join(["PULSES 40"] * 3600))
    assert wheel.hang_up() == "OK implausible_seconds=0\n" * 3600
    app.expect("END", "OK status=ended ride=1 fare=1700 seconds=3600 implausible_seconds=0")


def blank_lines(_server):
    """A reply isn't held back by the blank lines behind it, however many or long they are."""
    app = Client()
    app.expect("CALIBRATION\n", "OK 3600")
    app.send("\n" * 1_000_000 + " \t" * 2048 + "\r\nCALIBRATION\n")
    assert app.hang_up() == "OK 3600\n"


def real_time_drive(server):
    """A drive keeps pace with real time, even with nobody connected and the server held up."""
    wheel = start_ride()
    sent = time.monotonic()
    wheel.expect("DRIVE pace=3600 repeat 90")
    accepted = time.monotonic()
    assert wheel.hang_up() == ""
    server.send_signal(signal.SIGSTOP)
    time.sleep(0.5)
    server.send_signal(signal.SIGCONT)

    app = Client()
    asked = time.monotonic()
    app.send("PARK")
    seconds = int(app.read().removeprefix("OK status=parked seconds="))
    assert (asked - accepted) * 3600 - 1 <= seconds <= (time.monotonic() - sent) * 3600 + 1, seconds
    fare = f"fare={100 + seconds} seconds={seconds}"  # A second at 90 km/h costs a rupee.
    app.expect("END", f"OK status=ended ride=1 {fare} implausible_seconds=0")


def largest_routes(_server):
    """Day-long routes in lines of the greatest length don't use up a connection's memory."""
    route = "DRIVE pace=3600 repeat" + " 0" * 2031 + " 1000x084369"
    assert len(route) == 4096
    clients = [Client() for _ in range(5)]
    for _ in range(200):
        for client in clients:
            client.expect(route)
    for client in clients:
        assert client.hang_up() == ""
    app = Client()
    app.send("DRIVE")
    assert app.read().startswith("OK status=driving ")


def full_server(_server):
    """A client that there's no room for is told so. Its line isn't run, and the ride goes on."""
    app = start_ride()
    admitted = []
    for _ in range(FEW_FILES):
        client = Client()
        client.send("EXTRA seat 1")
        reply = client.read()
        if reply != "OK":
            break
        admitted.append(client)
    assert reply == "ERR server_full", reply
    assert client.stream.read() == ""
    assert len(admitted) >= 10, len(admitted)

    fare = f"OK status=hired ride=1 fare={100 + len(admitted)} seconds=0 implausible_seconds=0"
    for client in [app] + admitted:
        client.expect("FARE", fare)

    # A client that leaves makes room, a moment after its connection has closed.
    assert admitted[0].hang_up() == ""
    for _ in range(100):
        client = Client()
        client.send("FARE")
        reply = client.read()
        if reply != "ERR server_full":
            break
        time.sleep(0.1)
    assert reply == fare, reply


def replaced_client(_server):
    """A silent client whose place is taken is told that the server is full, and not timed_out."""
    silent = [Client() for _ in range(FEW_FILES)]
    for _ in range(200):
        app = Client()
        app.send("FARE")
        reply = app.read()
        if reply != "ERR server_full":
            break
        time.sleep(0.1)
    assert reply == "OK status=vacant", reply

    # Those that have been closed by now either never had a place, or have lost it.
    closed, _, _ = select.select([client.socket for client in silent], [], [], 0)
    last_words = {connection.recv(100) for connection in closed}
    assert last_words == {b"ERR server_full\n"}, last_words


def allow_few_files():
    """The server works out how many connections fit from the files that it may open."""
    resource.setrlimit(resource.RLIMIT_NOFILE, (FEW_FILES, FEW_FILES))


def with_server(check, before_start=None):
    command = [os.environ["PROGRAM"], "--listen", f"127.0.0.1:{PORT}"]
    with subprocess.Popen(
        command, stdout=subprocess.PIPE, text=True, preexec_fn=before_start
    ) as server:
        try:
            assert server.stdout.readline() == f"listening on 127.0.0.1:{PORT}\n"
            check(server)
            server.terminate()
            assert server.wait(10) == 0
        finally:
            server.kill()


with_server(many_clients)
with_server(largest_ride)
with_server(longest_receipt)
with_server(replayed_ride)
with_server(blank_lines)
with_server(real_time_drive)
with_server(largest_routes)
with_server(full_server, before_start=allow_few_files)
with_server(replaced_client, before_start=allow_few_files)
