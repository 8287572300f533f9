#!/usr/bin/env python3
"""Runs the built server on real sockets: many crews at once, the largest course, a long history,
many recounts, a kill, too many connections, a stop and a restart on a full disk.

The test runner sets PROGRAM and PORT, and starts this in an empty folder.
"""
import os
import resource
import socket
import subprocess
import time
from concurrent.futures import ThreadPoolExecutor

PORT = int(os.environ["PORT"])
DATE = "2027-01-07"
LARGEST_COURSE = "z" * 64
MAX_POINTS = 1000
SMALL_COURSES = 150  # With these, the office's rows take more than one page.
CREWS = 50
LONG_HISTORY = 2000
FEW_FILES = 128  # The server takes only as many connections as it has files for.


def allow_few_files():
    resource.setrlimit(resource.RLIMIT_NOFILE, (FEW_FILES, FEW_FILES))


def allow_no_writes(pid=0):
    resource.prlimit(pid, resource.RLIMIT_FSIZE, (0, 0))


class Server:
    """The built program, always on the same data folder."""

    def start(self, set_limits=None):
        command = [os.environ["PROGRAM"], "--listen", f"127.0.0.1:{PORT}", "--data", "data"]
        self.process = subprocess.Popen(
            command, stdout=subprocess.PIPE, text=True, preexec_fn=set_limits
        )
        assert self.process.stdout.readline().startswith("listening on "), "the server didn't start"

    def stop(self):
        self.process.terminate()
        assert self.process.wait(30) == 0, "the server didn't stop cleanly"

    def kill(self):
        self.process.kill()
        self.process.wait()

    def kill_and_restart(self, set_limits=None):
        self.kill()
        self.start(set_limits)


class Client:
    def __init__(self):
        self.socket = socket.create_connection(("127.0.0.1", PORT), timeout=60)
        self.replies = self.socket.makefile()

    def read(self):
        return self.replies.readline().rstrip("\n")

    def send(self, line):
        self.socket.sendall(f"{line}\r\n".encode())
        return self.read()

    def close(self):
        self.replies.close()
        self.socket.close()

    def list_rows(self, line):
        return [self.read() for _ in range(int(self.send(line).removeprefix("OK count=")))]

    def pull_all(self):
        rows = []
        while page := self.list_rows(f"FINISHED {len(rows)}"):
            rows += page
        return rows

    def pull_new(self, old_rows):
        """Checks that the list still begins with `old_rows`, and returns the rest."""
        rows = self.pull_all()
        assert rows[: len(old_rows)] == old_rows
        return rows[len(old_rows) :]


def on_every_crew(work):
    """Runs the crews at once, each on its share of the largest course's points."""
    shares = [range(1 + crew, MAX_POINTS + 1, CREWS) for crew in range(CREWS)]
    with ThreadPoolExecutor(CREWS) as pool:
        return list(pool.map(work, shares))


# Sampling


def sample_points(points):
    """Samples these points of the largest course, and returns how often that completed it."""
    client = Client()
    assert client.send(f"OPEN {LARGEST_COURSE} {DATE} {MAX_POINTS}").startswith("OK ")
    completions = 0
    for point in points:
        sample = f"SAMPLE {LARGEST_COURSE} {DATE} {point} 100000"
        reply = client.send(f"{sample} 89999 5 0 10000")
        assert reply == f"RESAMPLE point={point} min_core_mm=90000", reply
        reply = client.send(f"{sample} 90000 199999 0 100000")
        assert reply.startswith("ERR area "), reply
        reply = client.send(f"{sample} 90000 19999 0 10000")
        assert reply.startswith("ERR light "), reply
        reply = client.send(f"{sample} 90000 1000000 0 10000")
        assert reply.endswith(" point_water_mm=100000.0"), reply
        completions += reply.startswith("COMPLETE ")
    return completions


def finish_small_courses():
    client = Client()
    for course in range(SMALL_COURSES):
        client.send(f"OPEN {course} {DATE} 1")
        assert client.send(f"LOST {course} {DATE} 1").startswith("COMPLETE ")


def check_sampling(server):
    """Finishes the largest course and then the small ones, which the later checks go on with."""
    assert sum(on_every_crew(sample_points)) == 1
    finish_small_courses()
    server.kill_and_restart()

    rows = Client().pull_all()
    assert [row.split()[0] for row in rows] == [f"number={n + 1}" for n in range(1 + SMALL_COURSES)]
    assert rows[0] == (
        f"number=1 course={LARGEST_COURSE} date={DATE} "
        f"depth_mm=100000.0 water_mm=100000.0 density_kg_m3=1000 valid={MAX_POINTS} lost=0"
    ), rows[0]


# Corrections


def correct_points(points):
    """Halves the weight at these points of the largest course."""
    client = Client()
    for point in points:
        reply = client.send(f"CORRECT {LARGEST_COURSE} {DATE} {point} 1 100000 90000 500000 0 10000")
        assert reply.startswith("COMPLETE ") and reply.endswith(" point_water_mm=50000.0"), reply


def make_long_history():
    """Gives the first small course's point many versions, each with its own number as the tare."""
    client = Client()
    for version in range(2, LONG_HISTORY + 1):
        reply = client.send(f"CORRECT 0 {DATE} 1 {version - 1} 0 0 {version} {version} 1")
        assert reply.startswith("COMPLETE "), reply


def check_corrections(server):
    """Takes each point of the largest course to version 2, and a small course's much further."""
    old_rows = Client().pull_all()
    on_every_crew(correct_points)
    make_long_history()
    server.kill_and_restart()

    office = Client()
    new_rows = office.pull_new(old_rows)
    assert len(new_rows) == MAX_POINTS + LONG_HISTORY - 1

    # Each correction to the largest course took 50 mm off its mean, in whatever order they came.
    previous = 1
    for done, row in enumerate(new_rows[:MAX_POINTS], 1):
        assert f" water_mm={100000 - 50 * done}.0 " in row, row
        assert row.endswith(f" replaces={previous}"), row
        previous = len(old_rows) + done

    assert office.list_rows(f"POINTS {LARGEST_COURSE} {DATE}") == [
        f"point={point} version=2 state=valid depth_mm=100000 core_mm=90000 weight_g=500000 "
        "tare_g=0 area_mm2=10000 water_mm=50000.0 density_kg_m3=500"
        for point in range(1, MAX_POINTS + 1)
    ]
    assert office.list_rows(f"HISTORY 0 {DATE} 1") == ["point=1 version=1 state=lost"] + [
        f"point=1 version={version} state=valid depth_mm=0 core_mm=0 weight_g={version} "
        f"tare_g={version} area_mm2=1 water_mm=0.0 density_kg_m3=-"
        for version in range(2, LONG_HISTORY + 1)
    ]
    assert office.send(f"LOST 0 {DATE} 1").startswith("ERR stale ")


# Recounts


def drop_points(client):
    """Takes the largest course down to one point, by marking each other one lost and dropping it."""
    for count in reversed(range(1, MAX_POINTS)):
        recount = f"RECOUNT {LARGEST_COURSE} {DATE} {count + 1} {count}"
        assert client.send(recount).startswith("ERR sampled ")
        client.send(f"CORRECT {LARGEST_COURSE} {DATE} {count + 1} 2 LOST")
        reply = client.send(recount)
        assert reply.startswith("COMPLETE ") and reply.endswith(f" valid={count} lost=0"), reply


def check_recounts(server):
    """Drops all but one point of the largest course, and brings them back."""
    largest = f"{LARGEST_COURSE} {DATE}"
    office = Client()
    old_rows = office.pull_all()
    old_points = office.list_rows(f"POINTS {largest}")
    drop_points(office)
    server.kill_and_restart()

    office = Client()
    assert [row.split()[6:8] for row in office.pull_new(old_rows)] == [
        [f"valid={count}", f"lost={lost}"]
        for count in reversed(range(1, MAX_POINTS))
        for lost in (1, 0)
    ]
    lost_points = [f"point={point} version=3 state=lost" for point in range(2, MAX_POINTS + 1)]
    assert office.list_rows(f"POINTS {largest}") == old_points[:1]
    history = office.list_rows(f"HISTORY {largest} {MAX_POINTS}")
    assert history[1:] == [old_points[-1], lost_points[-1]]

    reply = office.send(f"RECOUNT {largest} 1 {MAX_POINTS}")
    assert reply.endswith(f" valid=1 lost={len(lost_points)}"), reply
    reply = office.send(f"RECOUNT {largest} {MAX_POINTS} {MAX_POINTS - 1}")
    assert reply.startswith("ERR conflict "), reply
    assert office.list_rows(f"POINTS {largest}") == old_points[:1] + lost_points


# Running out of connections, and of room


def fill_with_crews():
    """Connects crews until one is turned away. Returns those that got in, and that one's course."""
    crews = []
    for number in range(FEW_FILES):
        client = Client()
        reply = client.send(f"OPEN crew-{number} {DATE} 1")
        if reply != "OK unsampled=1 resample=-":
            assert reply == "ERR busy the server has too many connections", reply
            assert client.replies.read() == "", "the connection wasn't closed"
            return crews, f"crew-{number}"
        crews.append(client)
    raise AssertionError("no crew was turned away")


def check_busy(server):
    server.kill_and_restart(allow_few_files)
    crews, refused_course = fill_with_crews()
    assert len(crews) > 1

    # Every crew that got in keeps its place, and the refused report wasn't recorded.
    for client in crews:
        assert client.send(f"STATUS {refused_course} {DATE}").startswith("ERR missing ")

    # There's room again once the server has seen a crew leave.
    crews.pop().close()
    deadline = time.monotonic() + 30
    while (reply := Client().send(f"OPEN {refused_course} {DATE} 1")).startswith("ERR busy "):
        assert time.monotonic() < deadline, "the server stayed busy"
        time.sleep(0.1)
    assert reply == "OK unsampled=1 resample=-", reply


def check_full_disk(server):
    """Fills the disk, and then repeats the largest course's corrected point 1 after a restart."""
    assert Client().send(f"OPEN utah {DATE} 1").startswith("OK ")
    allow_no_writes(server.process.pid)
    assert Client().send(f"OPEN alta {DATE} 1").startswith("ERR full ")
    server.kill_and_restart(allow_no_writes)

    client = Client()
    repeat = f"SAMPLE {LARGEST_COURSE} {DATE} 1 100000 90000 500000 0 10000"
    status = client.send(f"STATUS {LARGEST_COURSE} {DATE}")
    reply = client.send(repeat)
    assert reply == f"{status} point_water_mm=50000.0" or reply.startswith("ERR down "), reply
    assert client.send(f"OPEN {LARGEST_COURSE} {DATE} 5").startswith("ERR conflict ")
    assert client.send(f"OPEN alta {DATE} 1").startswith("ERR full ")


def main():
    """The checks share one data folder, so that each restart has more to read than the last."""
    server = Server()
    server.start()
    try:
        check_sampling(server)
        check_corrections(server)
        check_recounts(server)
        check_busy(server)
        server.stop()
        server.start()
        check_full_disk(server)
    finally:
        server.kill()


main()
