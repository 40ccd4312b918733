#!/usr/bin/env python3
"""Replaces a store on a real disk, while a delivery waits its turn and while one runs."""
import fcntl
import itertools
import os
import pathlib
import shutil
import subprocess
import time

PROGRAM = os.environ["PROGRAM"]


def tide(command):
    return subprocess.run([PROGRAM, *command.split()], check=True, stdout=subprocess.PIPE).stdout


def files(store):
    return {p.relative_to(store): p.read_bytes() for p in pathlib.Path(store).rglob("*") if p.is_file()}


def wait_until(is_done):
    deadline = time.monotonic() + 60
    while not is_done():
        assert time.monotonic() < deadline
        time.sleep(0.001)


def has_open(process, folder):
    try:
        return any(fd.samefile(folder) for fd in pathlib.Path(f"/proc/{process.pid}/fd").iterdir())
    except FileNotFoundError:
        return False


def check(is_link, is_waiting):
    first = "old" if is_link else "s"
    tide(f"{first} init radar pressure float --step 600")
    shutil.copytree(first, "new")
    tide("new mark radar --from 1970-01-01 --until 1970-01-02 --why boat")
    second = files("new")
    if is_link:
        os.symlink("old", "s")

    lock = os.open("s", os.O_RDONLY)
    if is_waiting:
        fcntl.flock(lock, fcntl.LOCK_EX)
    delivery = subprocess.Popen([PROGRAM, "s", "deliver", "radar", "card", "long.csv"])
    wait_until(lambda: has_open(delivery, "s") if is_waiting else os.path.exists("s/sealed"))
    if is_link:
        os.symlink("new", "next")
        os.rename("next", "s")
    else:
        os.rename("s", "old")
        os.rename("new", "s")
    os.close(lock)

    assert delivery.wait() == 0
    assert files("s") == second
    assert b"1: radar by card, long.csv" in tide("old log")
    tide("old verify")


for is_link, is_waiting in itertools.product([False, True], repeat=2):
    os.mkdir(f"{is_link}-{is_waiting}")
    os.chdir(f"{is_link}-{is_waiting}")
    with open("long.csv", "w") as file:
        for step in range(144_000):
            file.write(f"{time.strftime('%Y-%m-%dT%H:%M:%SZ', time.gmtime(600 * step))},{step % 99}\n")
    check(is_link, is_waiting)
    os.chdir("..")
