#!/usr/bin/env python3
"""Checks the exit codes that README.md gives.

The test runner sets PROGRAM and PORT, and starts this in an empty folder.
"""
import os
import socket
import subprocess
from pathlib import Path

PORT = int(os.environ["PORT"])


def command(port, folder):
    return [os.environ["PROGRAM"], "--listen", f"127.0.0.1:{port}", "--data", folder]


def exit_code(arguments, **variables):
    return subprocess.run(arguments, env=os.environ | variables, timeout=60).returncode


def send(line):
    with socket.create_connection(("127.0.0.1", PORT), timeout=60) as client:
        client.sendall(f"{line}\n".encode())
        return client.makefile().readline().rstrip("\n")


assert exit_code(command(PORT, "data") + ["--no-such-option"]) == 2
assert exit_code(command(PORT, "missing"), DATA_THERE="1") == 2
assert not Path("missing").exists()

server = subprocess.Popen(command(PORT, "data"), stdout=subprocess.PIPE, text=True)
try:
    assert server.stdout.readline().startswith("listening on "), "the server didn't start"
    assert send("OPEN rose 2027-01-07 1") == "OK unsampled=1 resample=-"

    # A second server can have neither the folder nor the port, and the first goes on.
    assert exit_code(command(PORT + 1, "data")) == 3
    assert exit_code(command(PORT, "other")) == 1
    assert send("STATUS rose 2027-01-07") == "OK unsampled=1 resample=-"

    server.terminate()
    assert server.wait(30) == 0
finally:
    server.kill()

# This cuts the store's journal short.
os.truncate("data/state.1", 1000)
assert exit_code(command(PORT, "data")) == 4
