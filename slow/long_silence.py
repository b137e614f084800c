#!/usr/bin/env python3
"""The most that a request can have to catch up with is a whole ride of 30 days, which takes 12
minutes at the highest pace. Run this as `slow/long_silence.py tmp/main PORT`."""
import socket
import subprocess
import sys
import time

PROGRAM, PORT = sys.argv[1], int(sys.argv[2])


def ask(line):
    with socket.create_connection(("127.0.0.1", PORT), timeout=30) as connection:
        connection.sendall(f"{line}\n".encode())
        return connection.makefile().readline().rstrip("\n")


command = [PROGRAM, "--listen", f"127.0.0.1:{PORT}"]
with subprocess.Popen(command, stdout=subprocess.PIPE, text=True) as server:
    try:
        assert server.stdout.readline() == f"listening on 127.0.0.1:{PORT}\n"
        for line in [
            "TARIFF flag_fall=100 slow_kmh=10 per_km=40 per_minute=6"
            " night=22:00-06:00 night_per_km=40 night_per_minute=6",
            "HIRE",
            "DRIVE pace=3600 repeat" + " 0 90" * 800,
        ]:
            assert ask(line).startswith("OK"), line
        time.sleep(30 * 24 + 1)

        asked = time.monotonic()
        assert ask("DRIVE") == "OK status=ride_too_long seconds=2592000"
        took = time.monotonic() - asked
        print(f"answered in {took:.3f} s")
        assert took < 1

        # Half the seconds cost a rupee, and the others a tenth of one.
        assert ask("END") == "OK status=ended ride=1 fare=1425700 seconds=2592000 implausible_seconds=0"
    finally:
        server.kill()
