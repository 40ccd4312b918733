#!/usr/bin/env python3
"""Runs a year of minute readings through the built program, with faults planted in a known tide."""
import collections
import csv
import math
import os
import subprocess
import time

START = 1798761600  # 2027-01-01
DAY = 1440
MINUTES = 365 * DAY
STAMPS = [time.strftime("%Y-%m-%dT%H:%M:%SZ", time.gmtime(START + 60 * m)) for m in range(MINUTES)]
TIDE = [round(2000 + 1200 * math.sin(m / 118.61) + 400 * math.sin(m / 114.59)) for m in range(MINUTES)]
BIAS = {"radar": 0, "pressure": 40, "float": -25}
OUTAGE = range(200 * DAY, 201 * DAY + 30)


def tide(*arguments):
    command = [os.environ["PROGRAM"], "store", *arguments]
    return subprocess.run(command, check=True, stdout=subprocess.PIPE, text=True).stdout


def height(gauge, minute):
    if gauge == "radar" and minute % 10_007 < 90:
        return TIDE[minute - minute % 10_007]  # Stuck for an hour and a half.
    if minute % 1009 == {"radar": 500, "pressure": 510, "float": 900}[gauge]:
        return TIDE[minute] + 2000  # A spike.
    return TIDE[minute] + BIAS[gauge]


def deliver(gauge, medium, minutes, height=height):
    with open(f"{gauge}-{medium}.csv", "w") as file:
        file.writelines(f"{STAMPS[m]},{height(gauge, m)}\n" for m in minutes if m not in OUTAGE)
    return tide("deliver", gauge, medium, f"{gauge}-{medium}.csv")


tide("init", *BIAS)
for gauge, bias in BIAS.items():
    deliver(gauge, "radio", (m for m in range(MINUTES) if m % 97 != 0))
    deliver(gauge, "card", range(MINUTES))
    tide("offset", gauge, str(-bias), "--from", "2027-01-01")

morning = range(100 * DAY + 360, 100 * DAY + 720)
assert deliver("float", "radio", morning).endswith("rebuilt 1 block\n")

# Every fault is gone, every minute but the outage's is there, and the best gauge has most of them.
series = tide("query")
rows = list(csv.DictReader(series.splitlines()))
expected = [(STAMPS[m], TIDE[m]) for m in range(MINUTES) if m not in OUTAGE]
assert [(row["time"], int(row["height_mm"])) for row in rows] == expected
assert sum(row["gauge"] == "radar" for row in rows) > 0.95 * len(rows)

gaps = [line for line in tide("sources").splitlines() if line.endswith(",")]
assert gaps == [f"{STAMPS[OUTAGE[0]]},{STAMPS[OUTAGE[-1]]},{len(OUTAGE)},"]

tide("verify")
tide("rebuild")
assert tide("query") == series

# With their offsets the gauges agree, and no fault that was already found gets a vote.
HEADER = "first,last,times,outvoted,spread_mm\n"
assert tide("tolerance", "30", "--from", "2027-01-01").endswith("rebuilt 364 blocks\n")
assert (tide("query"), tide("disputes")) == (series, HEADER)

# A boat lies under the radar overnight, and the float drifts for the last 50 days.
boat = range(300 * DAY - 180, 300 * DAY + 180)
drift = range(315 * DAY, MINUTES)
deliver("radar", "card", boat, lambda _, m: TIDE[m] + 900)
deliver("float", "card", drift, lambda _, m: TIDE[m] + BIAS["float"] + 31 + (m - drift[0]) // DAY)
rows = csv.DictReader(tide("query").splitlines())
assert [(row["time"], int(row["height_mm"])) for row in rows] == expected

# The float is outvoted whenever both of the others work. Otherwise the time is undecided.
disputes = tide("disputes").splitlines()
assert disputes[1] == f"{STAMPS[boat[0]]},{STAMPS[boat[-1]]},{len(boat)},radar,900"
counts = collections.Counter()
for row in csv.DictReader(disputes):
    counts[row["outvoted"]] += int(row["times"])
undecided = sum(m % 10_007 < 90 or m % 1009 in (500, 510) for m in drift)
# At slack water, the reading just before the radar sticks is part of its run.
undecided += sum(m % 10_007 == 0 and TIDE[m - 1] == TIDE[m] for m in drift)
assert counts == {"radar": len(boat), "float": len(drift) - undecided, "": undecided}
tide("verify")

# The float is preferred from before the outage until well into its drift. The drift gets in only
# while the radar is stuck, when nothing can outvote the float, and once it has had time to settle.
before = tide("query")
season = range(150 * DAY + 720, 340 * DAY + 720)
reply = tide("prefer", "float", "--from", STAMPS[season.start], "--until", STAMPS[season.stop], "--why", "storms")
assert reply == "recorded as entry 14; rebuilt 190 blocks\n"
rows = list(csv.DictReader(tide("query").splitlines()))
errors = {STAMPS[m]: 31 + (m - drift[0]) // DAY for m in drift if m in season and 29 <= m % 10_007 < 90}
expected = [(stamp, mm + errors.get(stamp, 0)) for stamp, mm in expected]
assert [(row["time"], int(row["height_mm"])) for row in rows] == expected
used = [row["time"] for row in rows if row["gauge"] == "float" and row["time"] >= STAMPS[season.start]]
assert len(used) > 0.95 * (drift.start - season.start)
assert tide("disputes").splitlines() == disputes
tide("verify")
tide("withdraw", "14")
assert tide("query") == before
