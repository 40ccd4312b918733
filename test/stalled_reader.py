#!/usr/bin/env python3
"""Checks that a command whose output nobody reads, as under a pager, keeps no change waiting."""
import os
import subprocess

TIDE = [os.environ["PROGRAM"], "store"]


def tide(command):
    subprocess.run(TIDE + command.split(), check=True, stdout=subprocess.DEVNULL, timeout=30)


with open("month.csv", "w") as file:
    for minute in range(30 * 1440):
        day, hour = 1 + minute // 1440, minute // 60 % 24
        file.write(f"2027-01-{day:02}T{hour:02}:{minute % 60:02}:00Z,{minute}\n")

tide("init radar pressure float")
tide("deliver radar card month.csv")
with subprocess.Popen(TIDE + ["query"], stdout=subprocess.PIPE) as query:
    query.stdout.readline()
    tide("offset radar 5 --from 2027-01-01")
    assert len(query.stdout.readlines()) == 30 * 1440
