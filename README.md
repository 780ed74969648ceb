# fridge

Cuts a refrigerator's test log into compressor cycles, finds the longest run of them that meets
your stability limits, and gives that run's daily energy use. Its SVG shows the whole log with the
run shaded, the cycles laid over one another, and the result.

    stet release -o out/fridge
    out/fridge sample > out/log.csv
    out/fridge measure out/log.csv -o out/log.svg

```text
Log      25711 readings over 72.00 h
Shelves  top shelf, middle shelf, bottom shelf
Cycles   68 complete, 58 undisturbed
Events   2 defrosts, 2 door openings, 1 gap in the data, 6 power spikes
Window   47.74 h to 65.54 h, lines 16978 to 23388
         cycles                    18  (at least 3)
         length               17.81 h  (at least 6.00 h)
         power spread         4.350 %  (at most 5 %)
         power drift          1.870 %  (at most 2 %)
         temperature spread   0.011 K  (at most 0.5 K)
         temperature drift    0.004 K  (at most 0.2 K)
Energy   0.748 kWh/day (steady state, without defrosts)
```

If no window is stable enough, it exits with 1, says why, and draws the picture with no energy
figure. It exits with 2 for a bad option or log, or a file that it can't read or save.

`-o` replaces only an empty file, or one whose first element is `svg`, after any XML declaration,
doctype, comments or white space. It refuses to overwrite anything else, such as an HTML page with
an SVG inside it.

## The log
A CSV file with a header, or `-` for standard input. Commas, semicolons or tabs separate its cells,
and numbers have a decimal point. A cell that's empty, `NaN`, `NA` or `N/A` is missing data.

Each power and temperature is rounded to 0.001 from the digits in the log, and each cycle's means
are rounded to 0.001 too. A half goes toward the higher number, so 4.0625 is 4.063 and -18.1875 is
-18.187. The same goes for all hours in the report and the picture.

| Column | Holds |
|-|-|
| `time` | seconds, or a date such as `2027-01-07 14:30:00`, with or without a zone |
| `power` | watts |
| `door`, if you have it | `0` or `closed`, `1` or `open` |
| every other column | a shelf's temperature in °C, unless you pass `--ignore COLUMN` |

## Your limits
The limits compare each cycle's mean power, and its mean temperature on each shelf. The defaults
come from no standard, so set your own:

    out/fridge measure out/log.csv --min-length 8h --power-spread 2 --temp-spread 0.25

| Option | Default | Limits |
|-|-|-|
| `--min-cycles`, `--min-length` | 3, 6h | how short a window may be |
| `--power-spread`, `--temp-spread` | 5 %, 0.5 K | the difference between any two of its cycles |
| `--power-drift`, `--temp-drift` | 2 %, 0.2 K | the difference between its first and last cycles |

## Your refrigerator
Check the two power levels against the picture: a heater that draws less than `--heater-power` is
taken for the compressor.

| Event | Is recognized by | Options |
|-|-|-|
| Compressor start | 30 W or more, but below the heater, for 2m, after 2m off | `--compressor-power`, `--min-run`, `--min-rest` |
| Defrost | 150 W or more, steady or in pulses less than 2m apart, over 5m, and on for at least half of 5m | `--heater-power`, `--min-defrost` |
| Power spike | anything briefer than those | |
| Possible defrost | the log's start, or unknown power that lasts 5m, counting any heating that touches it | `--heater-power`, `--min-defrost` |
| Recovery | the first cycle after a defrost or a possible one, and those that follow while their runs are over 20 % longer or stronger than the median run | `--recovery-margin` |
| Door opening | the `door` column, or a shelf that warms by 1 K within 2m, or from one reading to the next | `--door-rise`, `--door-time` |
| Missing data | a missing cell, or rows over 1.5 times the median step apart | `--max-step` |

Power is unknown in a gap between rows, and where a power cell is missing. Between a heater's pulses,
that counts as time on.

The logger's steps may not add up to `--door-time`. So each reading is also compared with the latest
one that's at least that long before it, with `--door-rise` scaled to the time between them: 1.25 K
in 150 s is an opening, and 1.249 K isn't.

A rise of `--door-rise` from one reading to the next is an opening however long the step. So for a
log of 5-minute steps you may have to raise `--door-rise`, or a shelf's usual warming in a rest can
be taken for an opening in every cycle.

A possible defrost isn't counted among the events, but its recovery is drawn and kept out like any
other. A run that's already under way is the first of that recovery if `--min-run` of it is seen, so
a log that begins early in a run usually loses no cycle.

## The defrosts' share
`--with-defrosts` adds a total that includes the defrosts. The sample has a long gap between its two
defrosts, so it needs to be given their interval:

    out/fridge measure out/log.csv --with-defrosts --defrost-interval 29h -o out/log.svg

```text
Energy   0.748 kWh/day (steady state, without defrosts)
Means    31.146 W, top shelf 5.425 °C, middle shelf 3.919 °C, bottom shelf 2.512 °C
Defrost  14.00 h, line 5042: 105.9 Wh extra in lines 4991 to 5749
Defrost  43.00 h, line 15272: 94.3 Wh extra in lines 15083 to 15918
Interval 29.00 h (given)
Total    0.830 kWh/day (with defrosts)
Means    34.598 W, top shelf 5.503 °C, middle shelf 3.977 °C, bottom shelf 2.551 °C
```

| Term | Means |
|-|-|
| Settled cycle | an undisturbed one whose means are within `--power-spread` and `--temp-spread` of the window's |
| Side | `--min-cycles` settled cycles in a row, inside the window or not |
| Stretch | from the end of the nearest side before a defrost to the start of the nearest after it |
| Extra | the stretch's energy, less what the window's mean power would use in that time. It may be negative |
| Interval | the mean time from one defrost's beginning to the next one's, measured or not, unless you pass `--defrost-interval`. A pair is left out if a possible defrost ends between them, or at either |
| Total | the window's mean power, plus the measured defrosts' mean extra divided by the interval, for 24 hours. Each shelf's mean is corrected in the same way |

A defrost isn't measured if either side is more than `--settle-time` (6h by default) away, or if its
stretch holds missing data, a door opening or another defrost. Its row gives the first such reason.

There's no total if no defrost was measured, the interval is unknown, or it's shorter than a
measured stretch. The report and the picture then say which, and the exit code is 3. With no window,
the option changes nothing.

The interval is also unknown if the longest pair that counts is at least twice the shortest, since a
defrost may then be false or hidden. The report and the picture give both, as in
`Interval uneven (0.12 h to 1.00 h)`. A cabinet whose interval really varies that much needs
`--defrost-interval`.

The picture marks each measured stretch with a bar above the traces, and shows both figures.

## Each cycle's figures
To see which cycle is the odd one, `--list-cycles` ends the report with a row for each complete
cycle, whether or not there's a window. These are five of the sample's 68:

    out/fridge measure out/log.csv --list-cycles

```text
Cycle    40: lines 15083 to 15422, 56.5 min (defrost, recovery)
Cycle    41: lines 15422 to 15918, 82.7 min (recovery)
Cycle    42: lines 15918 to 16269, 58.5 min, 31.920 W, 0.766 kWh/day, top shelf 5.426 °C, middle shelf 3.920 °C, bottom shelf 2.514 °C (undisturbed)
Cycle    45: lines 16978 to 17332, 59.0 min, 31.219 W, 0.749 kWh/day, top shelf 5.426 °C, middle shelf 3.919 °C, bottom shelf 2.513 °C (in window)
Cycle    63: lines 23388 to 23633, 40.8 min (door opening)
```

A row has the lines of the cycle's start and the next start, its length, its mean power, its energy
scaled to 24 hours, and each shelf's mean. Halves are rounded toward the higher number. A disturbed
cycle has only its lines and length, and then each of `defrost`, `recovery`, `door opening` and
`missing data` that it holds any of. A possible defrost's recovery is `recovery` too.

If no window is stable enough, the rows keep their power and shelves, and leave out the kWh/day.

## What to watch for
- The steady figure leaves out defrosts and their recovery. Standards such as IEC 62552 add a share
  for them, but the total from `--with-defrosts` follows no standard exactly.
- A shelf that warms quickly after the heater stops counts as a door opening, so that defrost isn't
  measured.
- Without a switch, a door that's opened during heating isn't seen, and counts in the extra.
- A false or hidden defrost can still pass the check for an uneven interval, and spoil the total, as
  when only one pair counts. A heater that pauses, a hard recovery run or a train of spikes can each
  be a false defrost, so compare the `Defrost` rows with the picture.
- A train of spikes is still taken for a heater if it's on for half of `--min-defrost`. That can add
  a cycle.
- One reading is a defrost if its step lasts `--min-defrost`. So for a log of 5-minute steps, raise
  that option, or every inrush that's caught is one.
- If a gap that's shorter than `--min-defrost` hides one end of a pulsed defrost, too little may be
  left to recognize. Its recovery can then be measured.
- `--max-step` is optional, but the default sees no gaps if most steps have lost a row. If the logger
  slows down for part of a test, that part may be all gaps. Set it for such logs.
- Any quick warming of a shelf is a door opening. Without a switch, an opening that warms no shelf
  quickly isn't seen. Only a column named `door` is a switch: by any other name it's read as a shelf.
- Dropouts with less than `--min-run` between them add up to a rest, which can add a cycle.

## The picture
The overlay draws every cycle. In a long, noisy log it draws them in less detail, so that two weeks
of one-second readings from five shelves take under 5 MB. An unusual cycle or a one-second spike
still shows, unless it's about as small as the worst noise in its column of the log. Breaks for
missing data are always drawn, so some 50,000 of those can take that picture past 5 MB.

## What's proved, and what's tested
The proofs begin with the log's readings, once they've been read and rounded to 0.001, and end with
the values that are worked out. Reading the log and the options, printing the report and drawing
the picture are only tested.

A start, a defrost or any other event here means what the table under "Your refrigerator" recognizes.
The proofs can't say that the options suit your refrigerator, or rule out the cases under "What to
watch for".

These are proved of every analysis that finishes:
- The log is cut at every compressor start, and nowhere else. The window begins and ends at a start.
- No cycle begins with a brief spike: from its start, every reading for at least `--min-run` reaches
  `--compressor-power`.
- A cycle is called disturbed exactly when it holds some of a defrost, a recovery, a door opening or
  missing data. The window holds none of those.
- An undisturbed cycle's mean power, and its mean on each shelf, are those of its readings over
  time, to the nearest 0.001.
- The window is the longest run of undisturbed cycles that meets every limit, and there's a window
  exactly when there's such a run. Of two that tie, the later is taken.
- The steady figure is the window's energy scaled to 24 hours, to the nearest watt-hour.

src/power_rules.stet and src/disturbance_rules.stet define the events exactly. In case a definition
is wrong, src/harms.stet also proves these simple cases. In them, a plain run stays at the
compressor's power for `--min-run`, with no surge, and a plain rest stays below it for `--min-rest`.
- Unbroken heating for `--min-defrost` is a defrost. The window holds no part of it, nor of the
  wait, plain run and rest after it.
- Nor does it hold the first run after the log's start, or after `--min-defrost` in which the power
  is unknown or at the heater's.
- Where no power is missing, surges that add up to less than half of `--min-defrost` are no defrost.
- Inside the window, no shelf warms by `--door-rise` from one reading to the next, or between two
  that are within `--door-time`. Nor does it warm by the scaled rise since the latest reading that's
  at least `--door-time` earlier.
- However the steps fall, no shelf in the window warms at `--door-rise` per `--door-time`, or
  faster, in every step for as long as `--door-time`.
- A plain rest and then a plain run are always a start. Power that goes off within `--min-run`, or
  is as high as the heater's until it goes off, never is.
- After a plain run, a dropout that's briefer than `--min-rest` gives no start, unless the heater's
  power is reached in it.
- A log with no missing data, open door, quick warming or reading at the heater's power has no
  disturbed cycle once its opening recovery is over, which goes by the table's rule. With
  `--min-cycles 1`, one cycle of `--min-length` after that is enough for a figure.

With `--with-defrosts`, these are proved too:
- The sides, each defrost's stretch and extra or its reason, the interval, and the total or its
  reason all follow "The defrosts' share". Starting from the window's rounded means, the total and
  its means are exact until they're rounded to 0.001, with halves going up.
- A measured stretch begins and ends at a compressor start. It holds all of one defrost and its
  recovery, and no other defrost, door opening or missing data.
- No unknown power that lasts `--min-defrost` is in a pair that counts toward the interval.
- A total never uses an interval from the log whose longest pair is at least twice its shortest.
- If no measured extra is negative, the total's mean power is at least the window's.

With `--list-cycles`, these are proved of the rows' values:
- Every complete cycle has exactly one row, in order, with its lines and its length to the nearest
  0.1 min. Those marked `in window` are just the window's.
- An undisturbed cycle's means are the ones that the limits were judged on, so any two rows in the
  window are within the limits on spread.
- It has a daily energy exactly when the log has a window. That's its readings' energy scaled to 24
  hours, to the nearest watt-hour.
- A disturbed cycle's row names just what its readings show, each kind once and in order.

These are proved of the `measure` command:
- Unless it stops with an error, it exits with 0 exactly when there's a window and, if you asked for
  one, a total. It exits with 3 exactly when there's a window but that total is lacking.
- It saves the picture over a file only if that was empty or looked like an SVG just before. Telling
  an SVG from another file is only tested.

Without a window, it's proved that there's no steady figure, total or cycle's daily energy to show.
That the report and the picture then show none is only tested.

These are only tested too: the default `--max-step`, the counts of events, the closest run that's
shown when there's no window, the spread and drift that are shown, the rounding of extras and times,
the picture's size and detail, and the absence of crashes. That the log's times rise, and that each
reading has every shelf and is in range, is checked on every run. A test runs two weeks of one-second
readings, which take about a second and 200 MB. Noisy readings take a few seconds.
