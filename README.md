# One Tide From Three Gauges

`tide` is a command for the keepers of a tide station that has three gauges. Each gauge's readings
arrive by radio, and later again on a memory card. `tide` keeps every one of those files unchanged in
a folder called a store, and derives one series of heights from them.

The series favors the best gauge, without flickering between gauges. It passes over stuck values,
spikes, periods that a keeper marked bad, and a gauge that the other two outvote. Each height can be
traced to its gauge, file, line and offset, and a time with no usable reading stays a gap.

## Try it

Build the program with `stet build -o tmp/tide`, and run these commands from the project's top. They
make a store, deliver the sample files, record two corrections and print the series. In those files
the radar has a spike and a radio dropout, the pressure gauge reads 42 mm high, and the float sticks.

    tmp/tide tmp/island init radar pressure float --step 600 --stuck 4 --settle 3
    tmp/tide tmp/island deliver radar radio examples/radar-radio.csv
    tmp/tide tmp/island deliver pressure radio examples/pressure-radio.csv
    tmp/tide tmp/island deliver float radio examples/float-radio.csv
    tmp/tide tmp/island offset pressure -42 --from 2027-01-01
    tmp/tide tmp/island mark radar --from 2027-01-08T07:30:00Z --until 2027-01-09 --why 'boat under it'
    tmp/tide tmp/island deliver radar card examples/radar-card.csv
    tmp/tide tmp/island query

The last command prints:

    time,height_mm,gauge,file,delivery,line,reading_mm,offset_mm,offset_entry
    2027-01-08T06:00:00Z,1510,radar,radar-card.csv,6,2,1510,0,
    2027-01-08T06:10:00Z,1562,radar,radar-card.csv,6,3,1562,0,
    2027-01-08T06:20:00Z,1611,pressure,pressure-radio.csv,2,4,1653,-42,4
    2027-01-08T06:30:00Z,1657,pressure,pressure-radio.csv,2,5,1699,-42,4
    2027-01-08T06:40:00Z,1700,pressure,pressure-radio.csv,2,6,1742,-42,4
    2027-01-08T06:50:00Z,1739,radar,radar-card.csv,6,7,1739,0,
    2027-01-08T07:00:00Z,1774,radar,radar-card.csv,6,8,1774,0,
    2027-01-08T07:10:00Z,1805,radar,radar-card.csv,6,9,1805,0,
    2027-01-08T07:20:00Z,1831,radar,radar-card.csv,6,10,1831,0,

## Finding a fault

The next morning the boat is back, and stays too long to be a spike. Say that the gauges should be
within 30 mm of each other, and ask where they weren't:

    tmp/tide tmp/island deliver radar radio examples/radar-next-day.csv
    tmp/tide tmp/island deliver pressure radio examples/pressure-next-day.csv
    tmp/tide tmp/island deliver float radio examples/float-next-day.csv
    tmp/tide tmp/island tolerance 30 --from 2027-01-01
    tmp/tide tmp/island disputes

The radar was outvoted five times, so the series has already turned to the pressure gauge:

    first,last,times,outvoted,spread_mm
    2027-01-09T06:40:00Z,2027-01-09T07:20:00Z,5,radar,911

Once you know the cause, mark it, until one step after `last`. The period then stays out even where
another gauge has no reading, and `disputes` stops listing it.

    tmp/tide tmp/island mark radar --from 2027-01-09T06:40:00Z --until 2027-01-09T07:30:00Z --why boat

A row is of one kind: a gauge that was outvoted, whether or not the series was using it, or
undecided times, for which `outvoted` is empty. A disputed time in the range joins the latest row of
its kind if it's at most `--settle` steps after it, so rows of different kinds may overlap.
`spread_mm` is the furthest apart that the compared heights were at any of the row's times.

## Preferring a gauge

In a storm, the float in its well gives the better record. Make it the best gauge for that period:

    tmp/tide tmp/island prefer float --from 2027-01-09T06:20:00Z --until 2027-01-09T07:50:00Z --why storm
    tmp/tide tmp/island sources --from 2027-01-09

The other two keep their order, and at `--until` the usual ranking returns:

    first,last,steps,gauge
    2027-01-09T06:00:00Z,2027-01-09T06:10:00Z,2,radar
    2027-01-09T06:20:00Z,2027-01-09T07:40:00Z,9,float
    2027-01-09T07:50:00Z,2027-01-09T08:00:00Z,2,radar

Where preferences overlap, only the one recorded last applies. Repeating an earlier one records
nothing, so to have it win, withdraw it first.

A preference changes only the ranking. The preferred gauge is still passed over where it's marked bad,
stuck, a spike or outvoted. At `--from` and `--until`, as at any time, a working gauge is left only
for a better one that's steady, so the switch can come later, or go by way of the remaining gauge.

## Commands

Every command has the form `tide STORE COMMAND`, where STORE is a folder, and `--help` after one lists
its options. Each delivery, offset, tolerance, note, preference and withdrawal is recorded as a
numbered entry in the store's journal.

| Command | What it does |
|-|-|
| `init BEST SECOND THIRD` | Makes a store, and ranks its gauges |
| `deliver GAUGE radio\|card FILE` | Seals a file, which keeps it unchanged, and rebuilds the days that it can affect |
| `offset GAUGE MM --from TIME` | Sets what's added to a gauge's readings, until its next offset |
| `tolerance MM --from TIME` | Sets how far gauges may differ and still agree, 0 to 1,000,000,000, until the next tolerance |
| `mark GAUGE --from TIME --until TIME --why TEXT` | Records a note that marks a period bad, in later files too |
| `prefer GAUGE --from TIME --until TIME --why TEXT` | Makes a gauge the best for a period, in later files too |
| `withdraw ENTRY...` | Stops using a delivery, offset, tolerance, note or preference. Its record and its file stay |
| `query [--from TIME] [--until TIME]` | Prints the series as CSV. A gap has no rows |
| `sources [--from TIME] [--until TIME]` | Prints each gauge's stretches, and the gaps between them |
| `disputes [--from TIME] [--until TIME]` | Prints when a gauge was outvoted, or no two agreed |
| `explain TIME` | Prints every reading for one time, in the gauges' usual order, and why it was or wasn't chosen |
| `log` | Lists the entries, by number |
| `verify` | Checks every sealed file and block, and compares the series and its disputes with a full rebuild |
| `rebuild` | Builds every block again from the sealed files |

A TIME is RFC 3339, or a date for its midnight in UTC. `--from` is included, and `--until` isn't. The
exit code is 1 if a command is refused or fails, 2 for a wrong command line, and 141 for a query
whose reader stops early.

## Delivered files

A delivered file has a line of `time,height_mm` for each of one gauge's readings, in any order. That
header, blank lines, `#` comments and blank heights are passed over. A height of -9999 is a logger's
code for no value, and counts as blank, so it gives no reading and supersedes no other copy.

Any other line that can't be read is damaged. It's reported, and the file is refused unless you add
`--skip-damaged`. Then the file is sealed whole, and its damaged lines give no readings.

A line ends with LF or CR LF. A last line with no end is damaged unless it's only white space, since
the file may have been cut off.

If two of a file's readings have one time and different heights, the later line wins. The file is
accepted, but each time that it's sent, the earliest such time gets a warning on standard error:

    card.csv: 2027-01-08T01:10:00Z has different heights, so the logger's clock may have been set back

## How a height is chosen

1. For each gauge and step, a card's copy beats the radio's, and then a later delivery an earlier.
2. A reading is **stuck** if it's among `--stuck` or more equal ones in a row (the whole steps in
   half an hour, or 30 if that's more). It's a **spike** if it's more than `--spike` mm (300) above
   most of its neighbors, or below most of them. Neighbors are within three steps, so two lost
   readings don't end a run. The rest are usable, unless marked bad.
3. Once a tolerance has begun, those readings are compared, each with its offset. Two agree if they
   differ by the tolerance or less. If two agree and a third agrees with neither, it's **outvoted**,
   and isn't usable. If there are two or three and no two agree, the time is **undecided**, and they
   all stay usable.
4. A gauge is **steady** after `--settle` usable readings in a row (30). The series stays with its
   gauge until that has no usable reading, or a better one is steady. When it has to move, it takes
   the best steady gauge, or else the one that has been usable for longest. The gauges rank as they
   were given to `init`, except that one that's preferred at that time comes first.

The numbers in parentheses are the defaults, which suit the default `--step` of 60 seconds between
readings. With a longer step, keep `--spike` above what the tide can move in three steps. `init` takes
a `--stuck` from 2 up to the number of steps in a day, or up to 30 if that's more.

## A store's files

In a store, `sealed/` has each delivered file under its SHA-256, `catalog` has the journal and an
index, and `blocks/` has a block of the series for each day. Back up the first two, since `rebuild`
can make the blocks again.

A block is rebuilt when the deliveries, notes or preferences that reach it change, or when the day
before ends differently. Offsets are added as blocks are read, but a day that has a tolerance is also
rebuilt when its tolerances or offsets change.

A store can be moved, or a link to it changed, at any time. A command that's running or waiting its
turn stays with the store that it found. So after `mv s old; mv new s`, a delivery that had begun may
be in `old`, and you should send it again.

## Stores from older versions

A store that an older version wrote still opens, and keeps its series. Its deliveries keep every
reading that they gave, even -9999 or one from a line that was cut off. Sending such a file again,
with `--skip-damaged` if it was cut, is a repeat. To have it follow today's rules, withdraw it first.
Once this version has changed a store, a version from before the rule on -9999 may refuse it.

## Limits

Some faults in a file aren't handled:

- A file that's cut exactly at a line end isn't noticed.
- A logger that never ends its last line needs `--skip-damaged`, and loses that reading.
- A file whose lines end with CR alone is all one line, and is refused. Change each CR to LF. Don't
  just add an LF at the end, since a file that begins with `#` would then pass as one long comment.
- No code for a missing value is known but -9999, and a true height of -9999 mm is lost.

The checks on readings can be fooled, in these ways and in a few finer ones that NOTES.md gives:

- A gauge that reads less often than every third step is never found stuck or spiking. One that keeps
  skipping steps is never steady, unless `--settle` is so small that its readings in a row are enough.
- Coarse readings on a small tide look stuck unless `--stuck` is raised. In whole centimeters on a
  tide of ±300 mm, each turn is a gap of 43 minutes.
- Two gauges that are wrong together outvote a right one, and so does one file that's delivered under
  two gauges' names.
- Two noisy gauges that happen to agree can outvote a preferred one, which then has to become steady
  again. So a storm may need a larger tolerance.
- A missing offset looks like a fault.
- With only two usable readings, neither is outvoted.

A store needs some care:

- Copying files over a store, or moving it to another disk, isn't safe while a command runs.
- `verify` doesn't notice an older catalog that's put back.
- The catalog, sealed/ or blocks/ may be a link, if it leads straight to a place within the store by
  a relative path with no `..`. No other link inside a store is followed, so a keeper who has another
  kind has to replace it.
- Commands that read a store can keep a change waiting for as long as they overlap.
- Each copy of a card that's never wiped is kept and read. Withdrawing the earlier copies saves the
  time.
- Every change reads and rewrites the whole journal, so batch the radio's readings. After 8,640
  deliveries, another took 0.02 s.

## Time and memory

A command that builds a day reads the whole of each file that reaches it, so large files cost more
than small ones. These figures are for ten years of three gauges at one reading a minute, delivered
in two ways. A monthly file has about 44,000 lines, and a ten-year card has 5.3 million.

| Command | With 360 monthly files | With three ten-year cards |
|-|-|-|
| `deliver`, for the third gauge's file | 0.1 s, 13 MB | 3.3 s, 506 MB |
| `mark`, for one hour | 0.04 s, 10 MB | 1.6 s, 506 MB |
| `rebuild` | 2.5 s, 20 MB | 2.7 s, 505 MB |
| `query`, for everything | 1.6 s, 116 MB | 1.6 s, 109 MB |
| `disputes`, with nearly every time disputed | 0.6 s, 157 MB | 0.4 s, 149 MB |

A tolerance or a preference that reaches all ten years costs a full rebuild, and so does such an
offset once there's a tolerance. With nearly every time disputed, `query` takes as much memory as
`disputes`.

## What's proved, and what's tested

src/rules.stet says what the series has to be, a step at a time, as "How a height is chosen" does.
An entry is "in force" if it was recorded and hasn't been withdrawn.

These things are proved, for every input on which the code finishes:

- **Files.** A file's readings are exactly those that its lines give on the station's steps, each
  with its line number. In a new delivery, a last line with no end gives none, and nor does -9999.
  Any other line that has a height but gives no reading is damaged, unless it's a comment or the
  header. A file with a damaged line is sealed only with `--skip-damaged`.
- **Cut files.** Wherever a file is cut off, a new delivery of it has no reading that the whole file
  doesn't. A last line with no end gets that one complaint, unless it's white space. An old delivery
  that trusted its last line, or took -9999 for a height, still does at each rebuild.
- **A clock set back.** If a file's readings have different heights for one time, the earliest such
  time is found, and otherwise none is. Printing the warning is only tested.
- **The journal.** Exactly the entries in force are used. An entry is taken for a repeat only if the
  same thing is already in force. No change loses an entry or alters the settings, and one that
  succeeds has saved its entry in the catalog.
- **Blocks.** Each day is built from every entry in force that can affect it. Put end to end, the days
  are exactly the series and the disputes that the rules give, so midnight makes no difference.
- **Rebuilding.** A partial rebuild gives the same blocks as a full one. In a new store, whether a
  reading is stuck or a spike depends on nothing more than three days away, or 90 steps if that's more.
- **The series** has at most one height for a time, in order. Each is a delivered reading, and none
  is superseded, marked bad, stuck, a spike or outvoted. A time is a gap only if no gauge is usable.
  A working gauge is left only for a better one that's steady, and a steady one is never passed over
  for a worse, by the ranking at that time.
- **Comparing.** A gauge is outvoted only if all three have a reading that isn't superseded, marked
  bad, stuck or a spike. With offsets added, its own is then more than the tolerance above both of the
  others, or below both. Nothing is compared before a tolerance begins, and comparing makes or fills
  no gap.
- **Preferences.** A preferred gauge that's steady gives the height, unless a later preference covers
  that time. A preference changes no height before it begins, makes or fills no gap, and changes no
  dispute. Recording one and withdrawing it as the next entry leaves the series as it was.
- **Offsets.** A height is its reading plus the offset that's shown with it, which is the gauge's
  latest to have begun by then.
- **Writes.** Commands write nothing but sealed files, blocks and the catalog. A delivery is recorded
  only after its bytes have been sealed unchanged. The catalog is saved only after its new blocks have
  been flushed to disk, and in a form that reads back the same. Only then is anything removed, and
  only files in blocks/ that the catalog doesn't list, named like a block or an unfinished save.
- **Locking.** Each change but `init` takes the writer's lock before it writes. A command opens
  a store's folder at most once.

Those proofs stop short in three ways:

- "Blocks" and "Rebuilding" are proved for one change at a time: if the store was right before the
  change, it's right after. That supposes that its files read back as they were saved. On a real
  store, `verify` compares the series with a full rebuild.
- "Stuck", "spike", "outvoted" and "steady" mean just what "How a height is chosen" says. "Limits"
  has faults that those rules let through.
- The proofs end at the catalog and each block's SHA-256, so they don't cover what `query` prints.
  Nor do they cover what the disk does, how long a command takes, or whether one panics.

These things are only tested:

- A time is read correctly from its text, good lines aren't called damaged, and a command line becomes
  the right entry.
- Each file is saved under the right name in the right folder, a rebuild reads the right sealed files,
  and every new block is written.
- The default and the largest `--stuck` are as given above, and the default keeps the turns of a
  smooth tide of ±200 to ±5,000 mm.
- `verify` reports each damaged file, and blocks that are behind the journal.
- The reports read the right blocks back, add the journal's offsets, group disputes into rows and
  print the result. After each step of random histories, `query`, `sources`, `disputes` and `explain`
  are compared with a plain model that has no blocks. The histories vary the step, the file names and
  the ranges, and mix old deliveries with new.
- Withdrawing several preferences, in any order, brings back the series from before them.
- A store from an older version opens, passes `verify`, keeps its series, and can be given a
  tolerance or a preference. test/ has four: from before the rule on last lines, from before
  tolerances, from before preferences, and from before the rule on -9999.
- A change leaves alone the blocks that it can't affect, such as those before an offset, a tolerance
  or a preference begins.
- A command is all or nothing under kills, power cuts and a failing disk. That includes flushing a
  sealed file to disk before the catalog names it.
- Commands that run at once, `init` included, act as if one ran after the other.
- A command acts wholly on one store, if that's moved, relinked or removed at any point.
- A command whose output isn't being read keeps no other waiting.

As the program runs, it also compares the catalog, a sealed file or a block with its SHA-256 whenever
it reads one.

To check all of this, run `stet prove --thorough`, and then `stet test --thorough --scripts`.
