# Notes

## Open questions
None.

## Rules that must always hold
1. A file that was delivered is kept byte for byte, and nothing that a keeper recorded is lost or
   rewritten.
2. Every height is a reading that a gauge really sent for that time, plus its recorded offset, in
   whole millimeters, and it names its gauge, file and correction.
3. A reading that is marked bad, stuck, a spike or outvoted is never chosen. One that's superseded,
   marked bad, stuck or a spike never helps to outvote another.
4. A time with no usable reading is a gap, and a time with one isn't. No tolerance or preference
   makes or fills a gap.
5. The series uses the best gauge that has been steady, and doesn't flicker: it leaves a working
   gauge only for a better one that has been steady. "Best" and "better" go by the ranking at that
   time, in which a preferred gauge comes first and the other two keep their order.
6. A preference changes no height before its `--from`, and no dispute. Once it's withdrawn, every
   height and its gauge are what they'd be without it.
7. After any change, rebuilding only the affected blocks gives the same series and the same disputes
   as rebuilding everything.
8. A command happens completely, on one store, or not at all. That holds even if the power fails,
   another command is running, or stores are moved while it runs.
9. A new delivery never gives a reading of -9999. Wherever a good file is cut off, delivering it
   never gives a reading that the whole file doesn't have.
10. A store that an older version wrote opens, passes `verify`, takes every kind of entry, and keeps
    its settings and its series, whatever is rebuilt. Each recorded delivery goes on giving the same
    readings, even those that rule 9 would leave out, since they may be published.

## Other rules that a user would notice

### Settings and numbers
- The usual ranking and the thresholds can't be changed once a store is made, so `init` is refused
  there with any other settings.
- An older store keeps its `--stuck`, with the gaps or the slowness that it causes. Repeating its
  `init` is refused if the default now differs, and is a wrong command line if it's now too large.
- A step divides a day evenly, and a height or an offset is within 1,000,000,000 mm of zero. A
  `--stuck` that doesn't fit in 64 bits is only called out of range.
- Any part of a time that's finer than a microsecond is ignored. A leap second, 23:59:60 at the end
  of June or December, is the next midnight, and competes with midnight's own reading.

### Delivered files
- The gauges read on a shared clock. A line whose time is unreadable or falls between the station's
  steps is damaged, even if its height is blank or -9999. It isn't moved to the nearest step.
- `-09999` is the code for no value too, but `-9999.0` is damaged, like any height with a point.
- A file with no readings and no damaged line is sealed and recorded, since a radio outage makes them.
- A file that's sent again is checked by today's rules. So its -9999 or its cut line brings no warning
  of different heights, even if the delivery that it repeats took that for a reading.

### Entries
- Repeating a command records nothing new while its entry is in force. The same bytes from the same
  gauge and medium are one delivery, whatever the file is called, so sending a file again doesn't make
  it beat a later one. A note or a preference with another reason is a new one.
- Offsets don't add up. Each is a gauge's whole correction, and before its first, nothing is added.
- Of two tolerances, or two offsets of one gauge, that begin at the same time, the one recorded later
  applies. The earlier can then be recorded again.
- Comparing can't be switched off from a later time, so give a large tolerance instead.
- The usual best gauge can be preferred too, which brings the usual ranking back inside an earlier
  preference.

### Choosing a height
- Only the copy of a reading that wins is judged. If it's a spike, the series turns to another gauge,
  and not to the gauge's other copy.
- Stuck values and spikes are found in the heights as they were sent, whatever the notes and offsets.
  Later readings can change the verdict on earlier ones, as when a run grows long enough to be stuck.
- One different reading, even a spike, ends a stuck run. So a frozen gauge that glitches every 30
  readings is never found stuck.
- A spike needs at least two neighbors. Beside lost readings, part of a spike that's two or three
  wide can pass, and a good reading can be rejected.
- If one reading agrees with both of the others, there's no dispute, even if those two disagree.
- The series doesn't look ahead. A best gauge that fails after each 30 good readings is used for one
  step in 31.
- A gap doesn't change the gauge in use, but every gauge has to become steady again after it.

### A store's files
- A preference rebuilds the days that it touches, even where a later one covers it.
- A change that needs a damaged sealed file is refused. Delivering a good copy mends the file. If
  there's none, withdraw its entry. `verify` goes on reporting the loss, and can check the series
  again. A withdrawn file is mended by copying it into sealed/, since a delivery would count anew.
- A report that needs a damaged block prints no rows. A file that the disk won't read stops the
  command, even `verify` or `rebuild`, which names it.
- A change removes only old and unfinished blocks. Anything else in blocks/ stays, and so does all of
  sealed/, where a delivery that failed partway may leave a file that no entry names.
- A command that fails after saving its catalog, as when its output can't be written, exits with 1
  though it has happened. Repeating it is safe.
- A change waits while other commands read the store, and they wait for a running change. Nothing
  waits for a command that's only printing.
