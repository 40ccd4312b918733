#!/usr/bin/env python3
"""Delivers ten years and then one day, with the largest --stuck that init takes."""
import math
import os
import subprocess
import time


def tide(command):
    arguments = [os.environ["PROGRAM"], "store", *command.split()]
    return subprocess.run(arguments, check=True, stdout=subprocess.PIPE, text=True, timeout=30).stdout


def deliver(first_day, end_day):
    with open("card.csv", "w") as file:
        for second in range(first_day * 86400, end_day * 86400, 600):
            stamp = time.strftime("%Y-%m-%dT%H:%M:%SZ", time.gmtime(second))
            file.write(f"{stamp},{round(1500 * math.sin(second / 7116))}\n")
    return tide("deliver radar card card.csv")


tide("init radar pressure float --step 600 --stuck 144")
assert deliver(0, 3650) == "recorded as entry 1; rebuilt 3,650 blocks\n"
assert deliver(3650, 3651) == "recorded as entry 2; rebuilt 4 blocks\n"
tide("verify")
