# Notes

## Open questions
SPEC.md is a brief, so these were decided here. The owner may want them otherwise.

- **Should a stuck run outlast a glitch?** It doesn't. One different reading, even a spike, or three
  lost ones, start the count again, so a frozen gauge that glitches every 30 readings is never found
  stuck. Carrying the run on would catch it, but might condemn good readings at slack water.
- **Should the series look ahead before it returns to a better gauge?** It doesn't. A best gauge that
  fails after each 30 good readings is used for one step in 31, which could be called flicker.
  Looking ahead would stop that, but later deliveries would then change more of the recent heights.
- **Is a vote among neighbors enough to find spikes?** Taken as yes. Beside lost readings, part of a
  spike that's two or three wide can pass, and a good reading can be rejected. Readings that are
  marked bad vote too. The alternative is to compare the gauges, or to leave marked readings out.
- **Should a file with no readings be refused?** It's sealed and recorded, and rebuilds no blocks.
- **Should a leap second be refused?** 23:59:60 at the end of June or December is read as the midnight
  after it, and competes with midnight's own reading. Refusing it would change what sealed files say.
- **Do the gauges read on a shared clock?** Taken as yes. A station has a step, such as a minute,
  and a reading between steps counts as a damaged line. It isn't moved to the nearest step.
- **Which copy counts when files overlap?** A card beats the radio. Between two of a kind the later
  delivery wins, and within a file the later line. Only that copy is judged: if it's a spike, the
  series turns to another gauge, and not to the gauge's other copy.
- **Which gauge is the best?** The keepers rank the three when they make the store. The ranking and
  the thresholds can't be changed afterward.
- **Is a flicker better than a gap?** Taken as yes. If the gauge in use fails, any usable gauge
  takes over at once, even one that has only just recovered.
- **Should the gauges be compared with each other?** They aren't. Wrong readings that last longer
  than a spike's three steps, and aren't stuck, are used until a keeper marks them.
- **Do offsets add up?** No. An offset is a gauge's whole correction, from its time until that
  gauge's next offset.
- **How is a mistake mended, if keepers only append?** By appending a withdrawal. A withdrawn note
  no longer marks anything bad.

## Rules that must always hold
1. A file that was delivered is kept byte for byte, and nothing that a keeper recorded is lost or
   rewritten.
2. Every height is a reading that a gauge really sent for that time, plus its recorded offset, in
   whole millimeters, and it names its gauge, file and correction.
3. A reading that is marked bad, stuck or a spike is never chosen.
4. A time with no usable reading is a gap, and a time with one isn't.
5. The series uses the best gauge that has been steady, and doesn't flicker: it leaves a working
   gauge only for a better one that has been steady.
6. Rebuilding only the affected blocks gives the same series as rebuilding everything.
7. A command happens completely or not at all, even if the power fails or another is running.
8. Wherever a good file is cut off, delivering it never gives a reading that the whole file doesn't
   have.
9. A delivery that's already recorded goes on giving the same readings, whatever is rebuilt later.
   That includes an unended last line that an older version trusted, since it may be published.

## Other rules that a user would notice
- Repeating a command records nothing new. The same bytes from the same gauge and medium are one
  delivery, whatever the file is called, so sending a file again doesn't make it beat a later one.
- Of two offsets that begin at the same time, the one recorded later applies. Before a gauge's first
  offset, nothing is added.
- Stuck values and spikes are found in the heights as they were sent, whatever the notes and offsets.
- Any part of a time that's finer than a microsecond is ignored.
- A reading with fewer than two neighbors is never a spike. Later readings can change the verdict on
  earlier ones, as when a run grows long enough to be stuck.
- A gap doesn't change the gauge in use, but every gauge has to become steady again after it.
- A height or an offset is within 1,000,000,000 mm of zero, a step divides a day evenly, and
  `--stuck` is 2 to 100,000.
- A change that needs a damaged sealed file is refused. Delivering a good copy mends the file. If
  there's none, withdraw its entry. `verify` goes on reporting the loss, and can check the series
  again. A withdrawn file is mended by copying it into sealed/, since a delivery would count anew.
- A file that the disk won't read stops the command, even `verify` or `rebuild`, which names it.
- Nothing in sealed/ is ever removed, so a delivery that failed partway may leave a file that no
  entry names.
- A change removes old and unfinished blocks from blocks/, and leaves anything with another name.
- A command that fails after saving its catalog, as when its output can't be written, exits
  with 1 though it has happened. Repeating it is safe.
- A change waits while other commands read the store, and they wait for a running change. Nothing
  waits for a command that's only printing. A query that needs a damaged block prints no rows.
