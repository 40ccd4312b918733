#!/bin/sh
# Tries the built program, $PROGRAM, on a real disk. It runs in an empty folder.
set -eu

"$PROGRAM" store init radar pressure float

# Twenty deliveries at once are all kept, byte for byte.
running=""
for minute in $(seq 10 29); do
  printf 'time,height_mm\r\n2027-01-01T00:%s:00Z,%s\r\n' "$minute" "$minute" > "$minute.csv"
  "$PROGRAM" store deliver radar radio "$minute.csv" &
  running="$running $!"
done
for job in $running; do wait "$job"; done

for minute in $(seq 10 29); do
  digest=$(sha256sum < "$minute.csv" | cut -d' ' -f1)
  cmp "$minute.csv" "store/sealed/$digest.csv"
done

seq 10 29 > expected
"$PROGRAM" store query | tail -n +2 | cut -d, -f2 | diff expected -

# Old versions of a block don't pile up, and the blocks can be made again from nothing.
test "$(ls -A store/blocks | wc -l)" -eq 1
"$PROGRAM" store query > before
rm -r store/blocks
"$PROGRAM" store rebuild
"$PROGRAM" store query | diff before -
"$PROGRAM" store verify

# Output that's lost is a failure like any other.
for command in 'deliver float card 10.csv' 'offset float 5 --from 2027-01-01' 'withdraw 1' \
  'mark float --from 2027-01-01 --until 2027-01-02 --why weed' 'tolerance 9 --from 2027-01-01' \
  'prefer float --from 2027-01-01 --until 2027-01-02 --why storm' \
  query sources disputes 'explain 2027-01-01' log verify rebuild; do
  code=0
  "$PROGRAM" store $command > /dev/full || code=$?
  test "$code" -eq 1 || { echo "$command exited with $code"; exit 1; }
done
