#!/usr/bin/env python3
"""Runs the built server on real sockets: many crews at once, the largest course, a kill and a stop.

The test runner sets PROGRAM and PORT, and starts this in an empty folder.
"""
import os
import socket
import subprocess
from concurrent.futures import ThreadPoolExecutor

PORT = int(os.environ["PORT"])
DATE = "2027-01-07"
LARGEST_COURSE = "z" * 64
CREWS = 50


def start_server():
    command = [os.environ["PROGRAM"], "--listen", f"127.0.0.1:{PORT}", "--data", "data"]
    server = subprocess.Popen(command, stdout=subprocess.PIPE, text=True)
    assert server.stdout.readline().startswith("listening on "), "the server didn't start"
    return server


class Client:
    def __init__(self):
        self.socket = socket.create_connection(("127.0.0.1", PORT), timeout=60)
        self.replies = self.socket.makefile()

    def read(self):
        return self.replies.readline().rstrip("\n")

    def send(self, line):
        self.socket.sendall(f"{line}\r\n".encode())
        return self.read()

    def pull_all(self):
        rows = []
        while count := int(self.send(f"FINISHED {len(rows)}").removeprefix("OK count=")):
            rows += [self.read() for _ in range(count)]
        return rows


def run_crew(crew):
    """Samples this crew's share of the largest course, and returns how often it completed it."""
    client = Client()
    assert client.send(f"OPEN {LARGEST_COURSE} {DATE} 1000").startswith("OK ")
    completions = 0
    for point in range(1 + crew, 1001, CREWS):
        sample = f"SAMPLE {LARGEST_COURSE} {DATE} {point} 100000"
        reply = client.send(f"{sample} 89999 5 0 10000")
        assert reply == f"RESAMPLE point={point} min_core_mm=90000", reply
        reply = client.send(f"{sample} 90000 1000000 0 10000")
        assert reply.endswith(" point_water_mm=100000.0"), reply
        completions += reply.startswith("COMPLETE ")
    return completions


def finish_small_courses():
    client = Client()
    for course in range(150):
        client.send(f"OPEN {course} {DATE} 1")
        assert client.send(f"LOST {course} {DATE} 1").startswith("COMPLETE ")


server = start_server()
try:
    with ThreadPoolExecutor(CREWS) as pool:
        assert sum(pool.map(run_crew, range(CREWS))) == 1
    finish_small_courses()

    server.kill()
    server.wait()
    server = start_server()
    rows = Client().pull_all()
    assert [row.split()[0] for row in rows] == [f"number={n}" for n in range(1, 152)]
    assert rows[0] == (
        f"number=1 course={LARGEST_COURSE} date={DATE} "
        "depth_mm=100000.0 water_mm=100000.0 density_kg_m3=1000 valid=1000 lost=0"
    ), rows[0]

    server.terminate()
    assert server.wait(30) == 0, "the server didn't stop cleanly"
finally:
    server.kill()
