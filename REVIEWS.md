# Reviews

## 2027-01-08, at 802df27

One bug, of speed at the edge of a limit. No wrong height, lost data or panic was found.

### Bug: the largest `--stuck` makes a delivery take minutes

**Input.** `--stuck` may be 2 to 100,000. Finding stuck values can't be switched off, so the largest
is what a keeper who doesn't want it would give, and it can't be changed later. This makes ten years
of one gauge at ten minutes (525,600 lines), and then one more day (144 lines):

    make() { python3 -c "
    import math, datetime as d
    for t in range($1 * 86400, $2 * 86400, 600):
        at = d.datetime(2017, 1, 1) + d.timedelta(seconds=t)
        print(f'{at.isoformat()}Z,{round(1500 * math.sin(t / 7116))}')"; }
    make 0 3650 > ten.csv; make 3650 3651 > day.csv
    tide s init radar pressure float --step 600 --stuck 100000
    tide s deliver radar card ten.csv
    tide s deliver radar radio day.csv
    tide s verify

**Right answer.** Each takes seconds at most, and the one day rebuilds a few blocks. The readings
have no stuck run, `query` prints the same bytes as with `--stuck 30`, and SPEC.md says that new
deliveries rebuild only the affected blocks.

**What it did.** Other commands wait while a delivery runs.

| | `--stuck 30` | `--stuck 1000` | `--stuck 100000` |
|-|-|-|-|
| Deliver ten years | 0.6 s | 1.2 s | 186 s |
| Deliver one more day | 0.07 s, 2 blocks | 0.07 s, 22 blocks | 97 s, 2,085 blocks |
| `verify` | 0.2 s | 1.0 s | 150 s |

With the default step and ten years at one reading a minute, the two deliveries took 147 s and 7.3 s
(210 blocks), against 2.6 s and 0.6 s.

### For the owner to decide

Each follows the written rules, and each was seen. The settings are the defaults.

1. **With a tolerance, a storm can undo its preference.** The float is preferred and right, and the
   radar and the pressure gauge are both 100 mm high once every 20 minutes. With `tolerance 30` the
   float is outvoted six times, never settles again, and the radar gives 110 of the 120 heights,
   the six wrong ones among them. With no tolerance the float gives them all. `disputes` blames the
   float. This is NOTES.md's open question.
2. **One lost reading costs a preferred gauge 30.** The float lacks 06:50, so the noisy radar is
   published until 07:19, and nothing warns of it.
3. **A logger's "no value" code is published.** Four lines of `-9999` in a row from the radar, or
   three between lost readings, are neither a spike nor stuck. The four were published though the
   pressure gauge was good and a tolerance was set. With two gauges, `disputes` only says undecided.
4. **A frozen gauge that glitches is published.** With 1000 repeated, and 1001 every 30th reading,
   the radar was still in use after two hours, 594 mm below both of the others. No tolerance was set.
5. **A card can still be passed over in silence.** `# logger`, with readings ended by CR alone and
   one LF at the very end, is recorded with exit code 0 and gives no reading. A card that's cut at a
   line end is accepted too. The reply never says how many readings a file gave, so a keeper might
   wipe the card.
6. **A spike on a card hides the radio's good copy.** The radio has 1015 and the card 9015. With no
   other gauge, that time is a gap.
7. **Missing offsets outvote the right gauge.** With the other two 40 and 42 mm high and `tolerance
   30`, the radar loses every time.
8. **Short stretches.** A radar that loses every 31st reading is used for one step at a time. A radar
   that lost one reading ten minutes before a preference ends sends the series from the float to the
   pressure gauge for 20 minutes, and then to the radar.

### What was tried

- 1,500 random histories of up to 25 commands, with ties, overlapping preferences, withdrawals and
  times between steps or before 1970. After each command, `query` and `disputes` matched a model that
  was written for this review, and each store passed `verify` at the end.
- Odd times, heights, entry numbers, reasons and file names; UTF-16; the first and last dates;
  `query` piped into `deliver`; a store's own sealed file as a delivery; a store inside another.
- A block, a sealed file and the catalog cut short, and mending the first two. Closed or full output.
- A store or a delivery reached through a link, which works. A catalog, sealed/ or blocks/ that links
  out of the store is refused, and nothing is recorded.
- 400 commands, four at a time, of which 21 were killed. Every change that succeeded was in the log.
- The three old stores in test/, each given a preference that was then withdrawn.
- Ten years of three gauges, a month at one reading a second, and 36 monthly copies of a growing
  card. With the default `--stuck`, none of the timed commands took 4 s.
- Not counted as a bug: `query` prints U+10FEFF for the byte FF in a file name that isn't UTF-8.
