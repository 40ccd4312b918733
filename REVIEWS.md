# Reviews

## 2027-01-08, at 802df27

One bug, of speed at the edge of a limit. No wrong height, lost data or panic was found.

### Bug: the largest `--stuck` makes a delivery take minutes

**Input.** `--stuck` may be 2 to 100,000. Finding stuck values can't be switched off, so the largest
is what a keeper who doesn't want it would give, and it can't be changed later. This makes ten years
of one gauge at ten minutes (525,600 lines), and then one more day (144 lines):

    make() { python3 -c "
    import math, datetime as d
    for t in range($1 * 86400, $2 * 86400, 600):
        at = d.datetime(2017, 1, 1) + d.timedelta(seconds=t)
        print(f'{at.isoformat()}Z,{round(1500 * math.sin(t / 7116))}')"; }
    make 0 3650 > ten.csv; make 3650 3651 > day.csv
    tide s init radar pressure float --step 600 --stuck 100000
    tide s deliver radar card ten.csv
    tide s deliver radar radio day.csv
    tide s verify

**Right answer.** Each takes seconds at most, and the one day rebuilds a few blocks. The readings
have no stuck run, `query` prints the same bytes as with `--stuck 30`, and SPEC.md says that new
deliveries rebuild only the affected blocks.

**What it did.** Other commands wait while a delivery runs.

| | `--stuck 30` | `--stuck 1000` | `--stuck 100000` |
|-|-|-|-|
| Deliver ten years | 0.6 s | 1.2 s | 186 s |
| Deliver one more day | 0.07 s, 2 blocks | 0.07 s, 22 blocks | 97 s, 2,085 blocks |
| `verify` | 0.2 s | 1.0 s | 150 s |

With the default step and ten years at one reading a minute, the two deliveries took 147 s and 7.3 s
(210 blocks), against 2.6 s and 0.6 s.

### For the owner to decide

Each follows the written rules, and each was seen. The settings are the defaults.

1. **With a tolerance, a storm can undo its preference.** The float is preferred and right, and the
   radar and the pressure gauge are both 100 mm high once every 20 minutes. With `tolerance 30` the
   float is outvoted six times, never settles again, and the radar gives 110 of the 120 heights,
   the six wrong ones among them. With no tolerance the float gives them all. `disputes` blames the
   float. This is NOTES.md's open question.
2. **One lost reading costs a preferred gauge 30.** The float lacks 06:50, so the noisy radar is
   published until 07:19, and nothing warns of it.
3. **A logger's "no value" code is published.** Four lines of `-9999` in a row from the radar, or
   three between lost readings, are neither a spike nor stuck. The four were published though the
   pressure gauge was good and a tolerance was set. With two gauges, `disputes` only says undecided.
4. **A frozen gauge that glitches is published.** With 1000 repeated, and 1001 every 30th reading,
   the radar was still in use after two hours, 594 mm below both of the others. No tolerance was set.
5. **A card can still be passed over in silence.** `# logger`, with readings ended by CR alone and
   one LF at the very end, is recorded with exit code 0 and gives no reading. A card that's cut at a
   line end is accepted too. The reply never says how many readings a file gave, so a keeper might
   wipe the card.
6. **A spike on a card hides the radio's good copy.** The radio has 1015 and the card 9015. With no
   other gauge, that time is a gap.
7. **Missing offsets outvote the right gauge.** With the other two 40 and 42 mm high and `tolerance
   30`, the radar loses every time.
8. **Short stretches.** A radar that loses every 31st reading is used for one step at a time. A radar
   that lost one reading ten minutes before a preference ends sends the series from the float to the
   pressure gauge for 20 minutes, and then to the radar.

### What was tried

- 1,500 random histories of up to 25 commands, with ties, overlapping preferences, withdrawals and
  times between steps or before 1970. After each command, `query` and `disputes` matched a model that
  was written for this review, and each store passed `verify` at the end.
- Odd times, heights, entry numbers, reasons and file names; UTF-16; the first and last dates;
  `query` piped into `deliver`; a store's own sealed file as a delivery; a store inside another.
- A block, a sealed file and the catalog cut short, and mending the first two. Closed or full output.
- A store or a delivery reached through a link, which works. A catalog, sealed/ or blocks/ that links
  out of the store is refused, and nothing is recorded.
- 400 commands, four at a time, of which 21 were killed. Every change that succeeded was in the log.
- The three old stores in test/, each given a preference that was then withdrawn.
- Ten years of three gauges, a month at one reading a second, and 36 monthly copies of a growing
  card. With the default `--stuck`, none of the timed commands took 4 s.
- Not counted as a bug: `query` prints U+10FEFF for the byte FF in a file name that isn't UTF-8.

## 2027-01-08, second review, at a1695d2

One bug, which loses entries. It takes a store being replaced while a change runs. The code is the
same as in the review above, so that one's bug is still open.

### Bug: a running change overwrites the journal of a store that takes its store's place

**Input.** A keeper works on a copy, or restores a backup, and moves it into place while a change is
running, such as the radio's next delivery. `make` is from the review above.

    make 0 36500 > long.csv    # Long, only so that the rebuild outlasts the sleep.
    tide s init radar pressure float --step 600
    tide s deliver radar card long.csv
    cp -a s new
    tide new mark radar --from 2020-01-01 --until 2020-01-02 --why boat
    tide new offset radar -42 --from 2017-01-01
    tide s rebuild & sleep 0.3; mv s old; mv new s; wait
    tide s log; tide s verify; tide s query --from 2020-01-01 | head -2

**Right answer.** The store that's now `s` keeps entries 2 and 3, whether the rebuild finishes on
`old` or fails. NOTES.md's rule 1 says that nothing that a keeper recorded is lost or rewritten.

**What it did.** `rebuild` exited with 0. The note and the offset are gone, and neither `s` nor `old`
has them. `verify` passes on both. `query` publishes the day that was marked bad, with no offset.

It was also seen in these ways, on ten years at one reading a minute:

- **A day's delivery** in place of `rebuild`, with the move 0.03, 0.1 or 0.3 s in. It replied
  "recorded as entry 2" and exited with 0. The note and the offset were lost, and the new entry's
  sealed file was only in `old`. `verify` reported that file and a block, and not the lost entries.
- **A link.** `cur` led to store A, and `ln -sfn B cur` ran 0.5 s into `tide cur deliver`. B's three
  entries were replaced by that one delivery, and A didn't get it. The exit code was 0, and `verify`
  passed on both.

### For the owner to decide

Each follows the written rules, and each was seen. The settings are the defaults unless it says so.

1. **High and low water can be dropped as stuck.** With `--step 10` and a smooth tide of ±1,500 mm,
   each of the day's four turns was a gap of 6 minutes, though all three gauges agreed. With the
   default step, gauges that read whole centimeters and a tide of ±300 mm, each gap was 43 minutes or
   so. README.md warns only of a longer step, and `--stuck` can't be changed later.
2. **A gauge that reads less often than the step loses its checks.** Read every 6 minutes, a radar
   that was frozen at 777 all day was published, and so was its one 9000. A float that's read every 2
   minutes is never steady, so preferring it for a day gave it 1 height of 1,440. Nothing warns.
3. **One file under two gauges' names outvotes the right gauge.** The pressure gauge's card, 500 mm
   high, was also delivered as the float's, with no warning that the bytes were the same. With
   `tolerance 30`, the radar was outvoted all day.
4. **A logger's clock that's set back replaces good readings in silence.** In a card that repeats an
   hour, the later lines won, so 01:10 was published as 1334 and not 835. The reply doesn't say that
   the file has two heights for one time.
5. **Readers can keep a change out for as long as they overlap.** With two loops of `sources`,
   `explain` or `verify` on ten years, an `offset` waited 28 s or so, until the loops ended.
6. **A card that's never wiped costs by the square of its copies.** After 104 weekly copies of one
   gauge's growing card (26 MB at the end), sealed/ held 1.4 GB. The last delivery took 7.6 s and
   1.9 GB of memory, and a one-day `mark` 6.5 s and 1.4 GB. Withdrawing the earlier copies took
   `explain` from 6.3 s to 0.1 s, but README.md doesn't suggest it.
7. **An older catalog passes for the latest.** With one put back from a backup, `rebuild` and `verify`
   succeed, and say nothing of the later delivery that's still in sealed/.

### What was tried

- Four earlier versions, built from this history. 600 random stores were begun by one of them, and
  changed by each later version in turn. Each upgrade kept `query`, `sources` and `log`, and passed
  `verify`. The earlier versions then refused the store, but for three with no blocks and no
  preference, which the last of them could still use. That does no harm.
- A store that's moved, or whose link is changed, during a command. A backup of only `catalog` and
  sealed/, restored. SIGINT, SIGTERM and SIGHUP during five commands.
- 25 spellings of STORE, and odd gauge names, numbers and options. `s/.` is refused as an invalid
  path, and `log`'s first line prints control characters in a gauge's name. Neither is counted.
- Deliveries from pipes, files joined end to end, NUL bytes, and each report fed back in.
- Ten years of shuffled lines or of damaged ones, 525,600 lines for one time, 1,500 offsets in two
  days, and `--settle 100000000`. No command took 4 s.
- 20,000 readings two days apart took 4 s to deliver, and 130 s with `--step 1`. That isn't counted,
  since no station is likely to have such a file.
