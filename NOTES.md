# Notes

## Open questions
None.

## Rules that must always hold
1. A file that was delivered is kept byte for byte, and nothing that a keeper recorded is lost or
   rewritten.
2. Every height is a reading that a gauge really sent for that time, plus its recorded offset, in
   whole millimeters, and it names its gauge, file and correction.
3. A reading that is marked bad, stuck, a spike or outvoted is never chosen. One that's superseded,
   marked bad, stuck or a spike never helps to outvote another.
4. A time with no usable reading is a gap, and a time with one isn't. Comparing the gauges never
   makes or fills a gap: the times that have a height are the same with any tolerances as with none.
   Nor does a preference make or fill one.
5. The series uses the best gauge that has been steady, and doesn't flicker: it leaves a working
   gauge only for a better one that has been steady. "Best" and "better" go by the ranking at that
   time, in which a preferred gauge comes first and the other two keep their order.
6. After any change, offsets, tolerances and preferences included, rebuilding only the affected
   blocks gives the same series and the same disputes as rebuilding everything.
7. A command happens completely or not at all, even if the power fails or another is running.
8. Wherever a good file is cut off, delivering it never gives a reading that the whole file doesn't
   have.
9. A delivery that's already recorded goes on giving the same readings, whatever is rebuilt later.
   That includes an unended last line that an older version trusted, and a -9999 that it took for a
   height, since they may be published.
10. A preference changes no height before its `--from`, and no dispute. Once it's withdrawn, every
    height and its gauge are what they'd be without it.
11. A store that an older version wrote opens, passes `verify`, keeps its settings and its series
    after `rebuild`, even with -9999 in it or a larger `--stuck`, and can be given a preference.
12. No command loses or replaces an entry of any store, even if stores are moved while it runs. It
    acts wholly on one store, or fails and records nothing.
13. A new delivery never gives a reading of -9999.

## Other rules that a user would notice
- The gauges read on a shared clock. A reading between the station's steps is a damaged line, and
  isn't moved to the nearest step.
- A line with -9999 is damaged if its time is, as one with a blank height is. `-09999` is the code
  too, and `-9999.0` is damaged, like any height with a point.
- A leap second, 23:59:60 at the end of June or December, is the next midnight, and competes with
  midnight's own reading.
- A file with no readings and no damaged line is sealed and recorded, since a radio outage makes them.
- Within a file, the later of two lines for one time wins. Only the copy that wins is judged: if it's
  a spike, the series turns to another gauge, and not to the gauge's other copy.
- A file that's sent again is checked by today's rules. So its -9999 or its cut line brings no warning
  of different heights, even if the delivery that it repeats took that for a reading.
- The usual ranking and the thresholds can't be changed once the store is made. So an older store
  with a step under a minute keeps its `--stuck` of 30, and `init` with the new default is refused
  there, as other settings.
- One different reading, even a spike, or three lost ones, end a stuck run. So a frozen gauge that
  glitches every 30 readings is never found stuck.
- Neighbors vote on spikes, even those that are marked bad. Beside lost readings, part of a spike
  that's two or three wide can pass, and a good reading can be rejected.
- The series doesn't look ahead. A best gauge that fails after each 30 good readings is used for one
  step in 31.
- A switch is better than a gap. If the gauge in use fails, any usable gauge takes over at once, even
  one that has only just recovered.
- Offsets don't add up. Each is a gauge's whole correction, until that gauge's next offset.
- A mistake is mended by appending a withdrawal. A withdrawn note no longer marks anything bad.
- Repeating a command records nothing new. The same bytes from the same gauge and medium are one
  delivery, whatever the file is called, so sending a file again doesn't make it beat a later one.
- Of two offsets that begin at the same time, the one recorded later applies. Before a gauge's first
  offset, nothing is added.
- Tolerances tie and repeat as one gauge's offsets do. Comparing can't be switched off from a later
  time: give a large tolerance instead.
- An offset or a tolerance rebuilds the days on which it applies, and later ones for as long as the
  day before ends differently. An offset rebuilds no day that ends before the first tolerance begins.
- A preference is a repeat if one with the same gauge, period and reason hasn't been withdrawn, even
  if later ones cover all of it. With another reason it's a new one, as a note is.
- The usual best gauge can be preferred too, which brings the usual ranking back inside an earlier
  preference.
- A preferred gauge isn't used where it's outvoted, and doesn't take over from a working one until
  it's steady. So after two noisy gauges outvote it in a storm, it has to settle again.
- Readings from before a preference begins or ends count toward being steady after it.
- A preference rebuilds the days that it touches, even where a later one covers it, and later days
  for as long as the day before ends differently.
- `explain` lists the gauges in their usual order, whichever is preferred.
- If one reading agrees with both of the others, there's no dispute, even if those two disagree.
- `disputes` reads the blocks, as `sources` does, so it prints no rows if it needs a damaged one.
- Stuck values and spikes are found in the heights as they were sent, whatever the notes and offsets.
- Any part of a time that's finer than a microsecond is ignored.
- A reading with fewer than two neighbors is never a spike. Later readings can change the verdict on
  earlier ones, as when a run grows long enough to be stuck.
- A gap doesn't change the gauge in use, but every gauge has to become steady again after it.
- A height or an offset is within 1,000,000,000 mm of zero, and a step divides a day evenly.
- An older store keeps a `--stuck` that's now too large, and stays as slow. Repeating its `init` is a
  wrong command line. A `--stuck` that doesn't fit in 64 bits is only called out of range.
- A change that needs a damaged sealed file is refused. Delivering a good copy mends the file. If
  there's none, withdraw its entry. `verify` goes on reporting the loss, and can check the series
  again. A withdrawn file is mended by copying it into sealed/, since a delivery would count anew.
- A file that the disk won't read stops the command, even `verify` or `rebuild`, which names it.
- Nothing in sealed/ is ever removed, so a delivery that failed partway may leave a file that no
  entry names.
- A change removes old and unfinished blocks from blocks/, and leaves anything with another name.
- A command that fails after saving its catalog, as when its output can't be written, exits
  with 1 though it has happened. Repeating it is safe.
- A change waits while other commands read the store, and they wait for a running change. Nothing
  waits for a command that's only printing. A query that needs a damaged block prints no rows.
- The catalog, sealed/ or blocks/ may be a link, if it leads straight to a place within the store by
  a relative path with no `..`. No other link inside a store is followed.
