#!/usr/bin/env python3
"""Checks that a command whose output nobody reads, as under a pager, keeps no change waiting."""
import contextlib
import os
import shutil
import subprocess
import time

TIDE = [os.environ["PROGRAM"], "store"]


def tide(command):
    subprocess.run(TIDE + command.split(), check=True, stdout=subprocess.DEVNULL, timeout=30)


def full_pipe():
    reader, writer = os.pipe()
    os.set_blocking(writer, False)
    with contextlib.suppress(BlockingIOError):
        while True:
            os.write(writer, b"\n")
    os.set_blocking(writer, True)
    return reader, writer


def check_stalled(command, exit_code=0):
    reader, writer = full_pipe()
    stalled = subprocess.Popen(TIDE + command.split(), stdout=writer, stderr=writer)
    os.close(writer)
    time.sleep(0.3)  # It has to get as far as its first print.
    with open(reader) as output:
        tide("offset float 7 --from 2027-01-01")
        assert output.read().strip(), command
    assert stalled.wait() == exit_code, command


with open("month.csv", "w") as file:
    for minute in range(30 * 1440):
        day, hour = 1 + minute // 1440, minute // 60 % 24
        file.write(f"2027-01-{day:02}T{hour:02}:{minute % 60:02}:00Z,{minute}\n")

# A query that has begun goes on to print the series as it was then.
tide("init radar pressure float")
tide("deliver radar card month.csv")
with subprocess.Popen(TIDE + ["query"], stdout=subprocess.PIPE) as query:
    query.stdout.readline()
    tide("offset radar 5 --from 2027-01-01")
    tide("mark radar --from 2027-01-20 --until 2027-02-01 --why weed")
    assert [int(row.split(b",")[1]) for row in query.stdout] == list(range(30 * 1440))

with open("noisy.csv", "w") as file:
    file.write("noise\n")

for report in ["query", "sources", "disputes", "explain 2027-01-02", "log", "verify"]:
    check_stalled(report)
check_stalled("deliver float radio noisy.csv", exit_code=1)
check_stalled("deliver float radio noisy.csv --skip-damaged")
check_stalled("offset pressure 1 --from 2027-01-01")
check_stalled("tolerance 30 --from 2027-01-01")
check_stalled("mark float --from 2027-01-01 --until 2027-01-02 --why weed")
check_stalled("prefer float --from 2027-01-01 --until 2027-01-02 --why storm")
check_stalled("withdraw 2")
check_stalled("rebuild")
shutil.rmtree("store/blocks")
check_stalled("verify", exit_code=1)
