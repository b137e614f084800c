#!/usr/bin/env python3
"""Tries the built server over real sockets. PROGRAM is its path, and PORT is a free port."""
import os
import socket
import subprocess

PORT = int(os.environ["PORT"])


class Client:
    def __init__(self):
        self.stream = socket.create_connection(("127.0.0.1", PORT), timeout=30).makefile("rw")

    def send(self, line):
        self.stream.write(line + "\n")
        self.stream.flush()

    def read(self):
        return self.stream.readline().rstrip("\n")

    def expect(self, line, expected="OK"):
        self.send(line)
        reply = self.read()
        assert reply == expected, f"{line[:60]}: got {reply!r}, expected {expected!r}"


def shared_calibration():
    Client().expect("CALIBRATION 4000")
    Client().expect("CALIBRATION", "OK 4000")


def with_server(check):
    command = [os.environ["PROGRAM"], "--listen", f"127.0.0.1:{PORT}"]
    with subprocess.Popen(command, stdout=subprocess.PIPE, text=True) as server:
        try:
            assert server.stdout.readline() == f"listening on 127.0.0.1:{PORT}\n"
            check()
            server.terminate()
            assert server.wait(10) == 0
        finally:
            server.kill()


with_server(shared_calibration)
