#!/bin/sh
# Tries the built program, $PROGRAM, on a real disk. It runs in an empty folder.
set -eu

printf 'time,height_mm\r\n2027-01-01T00:00:00Z,100\r\n2027-01-01T00:01:00Z,110' > radar.csv
"$PROGRAM" store init radar pressure float
"$PROGRAM" store deliver radar radio radar.csv
cmp radar.csv store/sealed/*.csv
