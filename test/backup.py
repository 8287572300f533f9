#!/usr/bin/env python3
"""Runs README.md's steps for a backup and a restore in a shell, as shown but for the port.

The test runner sets PROGRAM and PORT, and starts this in an empty folder.
"""
import os
import re
import shutil
import signal
import socket
import subprocess
from pathlib import Path

PORT = int(os.environ["PORT"])
README = (Path(__file__).resolve().parent.parent / "README.md").read_text()
SECTION = README.split("## Backing up and restoring\n")[1].split("\n## ")[0]
STOP, BACK_UP, RESTORE, START = re.findall(r"(?m)(?:^ {7}.*\n)+", SECTION)


def run(step):
    """Returns what a step prints."""
    shell.stdin.write(f"{step}\necho done\n")
    shell.stdin.flush()
    return [line.strip() for line in iter(shell.stdout.readline, "done\n")]


def start(step=START):
    shell.stdin.write(step.replace(":7000", f":{PORT}"))
    shell.stdin.flush()
    assert shell.stdout.readline().startswith("listening on "), "the server didn't start"


def send_all(lines):
    with socket.create_connection(("127.0.0.1", PORT), timeout=60) as client:
        client.sendall("".join(f"{line}\n" for line in lines).encode())
        client.shutdown(socket.SHUT_WR)
        return client.makefile().read().splitlines()


def finish_courses(names):
    """Returns all of the office's rows."""
    for name in names:
        replies = send_all([f"OPEN {name} 2027-01-07 1", f"LOST {name} 2027-01-07 1"])
        assert replies[1].startswith("COMPLETE "), replies
    return send_all(["FINISHED 0"])[1:]


os.mkdir("tmp")
os.symlink(os.environ["PROGRAM"], "tmp/main")
shell = subprocess.Popen(
    ["sh"], stdin=subprocess.PIPE, stdout=subprocess.PIPE, text=True, start_new_session=True
)
try:
    start(START.replace("DATA_THERE=1 ", ""))
    backed_up = finish_courses(range(20))
    assert len(backed_up) == 20

    # A killed server doesn't pass for one that stopped cleanly.
    run('kill -9 "$server"')
    assert run(STOP) == []
    start()
    assert run(STOP) == ["stopped"] and run(BACK_UP) == ["saved"]
    start()
    latest = finish_courses(["alta", "rose"])
    assert len(latest) == 22

    # A broken copy of the backup is refused, and the data is left alone.
    assert run(STOP) == ["stopped"]
    backup = Path("backup.tar.gz")
    whole = backup.read_bytes()
    middle = len(whole) // 2
    changed = whole[:middle] + bytes([whole[middle] ^ 0xFF]) + whole[middle + 1 :]
    for broken in [b"", whole[:middle], whole[:-1], changed]:
        backup.write_bytes(broken)
        assert run(RESTORE) == []
    start()
    assert finish_courses([]) == latest

    # The whole one brings back just what it had, and later reports are kept.
    backup.write_bytes(whole)
    assert run(STOP) == ["stopped"] and run(RESTORE) == ["restored"]
    assert len(list(Path().glob("restore.*/replaced"))) == 1
    start()
    assert finish_courses([]) == backed_up
    assert finish_courses(["alta", "rose"]) == latest
    assert run(STOP) == ["stopped"]
    start()
    assert finish_courses([]) == latest

    # It also works if the folder is gone.
    assert run(STOP) == ["stopped"]
    shutil.rmtree("data")
    assert run(RESTORE) == ["restored"]
    start()
    assert finish_courses([]) == backed_up
    assert run(STOP) == ["stopped"]
finally:
    os.killpg(shell.pid, signal.SIGKILL)
