# fridge

`fridge` measures a refrigerator's daily energy use from a test lab's log of its power and shelf
temperatures. It cuts the log into compressor cycles, and finds the longest run of them that meets
your stability limits and holds no defrost, recovery, door opening or missing data. That run is the
*window*, and the energy figure comes from it alone.

This page shows [how to measure a log](#measuring-a-log), and then gives [the reference](#reference),
[the known limits](#known-limits) and [what's proved and what's only tested](#whats-proved-and-whats-tested).

## Measuring a log
These commands build the program, make a simulated three-day log, and measure it:

    stet release -o out/fridge
    out/fridge sample > out/log.csv
    out/fridge measure out/log.csv -o out/log.svg

```text
Log      25711 readings over 72.00 h
Shelves  top shelf, middle shelf, bottom shelf
Cycles   68 complete, 58 undisturbed
Events   2 defrosts, 2 door openings, 1 gap in the data, 6 power spikes
Window   47.74 h to 65.54 h, lines 16978 to 23388
         cycles                    18  (at least 3)
         length               17.81 h  (at least 6.00 h)
         power spread         4.350 %  (at most 5 %)
         power drift          1.870 %  (at most 2 %)
         temperature spread   0.011 K  (at most 0.5 K)
         temperature drift    0.004 K  (at most 0.2 K)
Energy   0.748 kWh/day (steady state, without defrosts)
```

The `Window` rows say where the window is and how it meets each limit, and the last row is the
result. If no run is stable enough, the report says why, and no energy figure is printed or drawn.

Open out/log.svg in a browser to see the whole log with the window shaded, the cycles laid over one
another, and the result. With a log of your own, check in that picture that the runs and defrosts
were recognized, and change [the power levels](#how-events-are-recognized) if they weren't.

The default limits come from no standard, so give your lab's own:

    out/fridge measure out/log.csv --min-length 8h --power-spread 2 --temp-spread 0.25

## Reference
### The log
The log is a CSV file with a header. Pass `-` as its name to read standard input. Commas, semicolons
or tabs separate its cells, and numbers have a decimal point. A cell that's empty, `NaN`, `NA` or
`N/A` is missing.

| Column | What it holds |
|-|-|
| `time` | seconds, or a date such as `2027-01-07 14:30:00`, with or without a zone |
| `power` | watts |
| `door`, if there's a switch | `0` or `closed`, `1` or `open` |
| every other column | a shelf's temperature in °C, unless you pass `--ignore COLUMN` |

Each power and temperature is rounded to 0.001 from the digits in the log. A half goes toward the
higher number, so 4.0625 is 4.063 and -18.1875 is -18.187. Halves go the same way in the means, the
energy figures, the hours and the minutes.

### The stability limits
The limits compare each cycle's mean power, and its mean temperature on each shelf.

| Option | Default | What it limits |
|-|-|-|
| `--min-cycles`, `--min-length` | 3, 6h | how short a window may be |
| `--power-spread`, `--temp-spread` | 5 %, 0.5 K | the difference between any two of its cycles |
| `--power-drift`, `--temp-drift` | 2 %, 0.2 K | the difference between its first and last cycles |

### How events are recognized
Each option's default is in parentheses.

| Event | How it's recognized |
|-|-|
| Compressor start | The power is at least `--compressor-power` (30 W), but below the heater's, for `--min-run` (2m), after being off for `--min-rest` (2m). |
| Defrost | The power is at least `--heater-power` (150 W) over `--min-defrost` (5m). It may come in pulses that are less than `--min-rest` apart, if it's on for at least half of `--min-defrost`. |
| Power spike | The power rises too briefly to be either of those. |
| Possible defrost | The log begins, or the power is unknown for `--min-defrost`, counting any heating that touches that time. |
| Recovery | It's the first cycle after a defrost or a possible one, and those that follow while their runs are longer or stronger than the median run by over `--recovery-margin` (20 %). |
| Door opening | The `door` column shows it, or a shelf warms by `--door-rise` (1 K) within `--door-time` (2m) or from one reading to the next. |
| Missing data | A cell is missing, or two rows are more than `--max-step` apart (1.5 times the median step). |

Power is unknown in a gap between rows, and where a power cell is missing. Between a heater's pulses,
that counts as time on, and not as a pause.

A possible defrost isn't counted among the events, but its recovery is treated like any other. A run
that's already under way is the first of that recovery if `--min-run` of it is seen, so a log that
begins early in a run usually loses no cycle.

The logger's steps may not add up to `--door-time`. So each reading is also compared with the latest
one that's at least that long before it, with `--door-rise` scaled to the time between them: 1.25 K
in 150 s is an opening, and 1.249 K isn't.

### The defrosts' share
`--with-defrosts` adds a total that includes the defrosts. Standards such as IEC 62552 add such a
share, but this total follows no standard exactly. The sample has a long gap between its two
defrosts, so it needs to be given their interval. Its report then ends with these rows:

    out/fridge measure out/log.csv --with-defrosts --defrost-interval 29h -o out/log.svg

```text
Energy   0.748 kWh/day (steady state, without defrosts)
Means    31.146 W, top shelf 5.425 °C, middle shelf 3.919 °C, bottom shelf 2.512 °C
Defrost  14.00 h, line 5042: 105.9 Wh extra in lines 4991 to 5749
Defrost  43.00 h, line 15272: 94.3 Wh extra in lines 15083 to 15918
Interval 29.00 h (given)
Total    0.830 kWh/day (with defrosts)
Means    34.598 W, top shelf 5.503 °C, middle shelf 3.977 °C, bottom shelf 2.551 °C
```

- A cycle is *settled* if it's undisturbed, and its means are within `--power-spread` and
  `--temp-spread` of the window's.
- A *side* is `--min-cycles` settled cycles in a row, inside the window or not.
- A defrost's *stretch* runs from the end of the nearest side before it to the start of the nearest
  after it.
- Its *extra* is the stretch's energy, less what the window's mean power would use in that time. It
  may be negative.
- The *interval* is `--defrost-interval`, or else the mean time from one defrost's beginning to the
  next one's, measured or not. A pair is left out if a possible defrost ends between them, or at
  either.
- The *total* is 24 hours of the window's mean power, plus the measured defrosts' mean extra once per
  interval. Each shelf's mean is corrected in the same way.

A defrost isn't measured if either side is more than `--settle-time` (6h by default) away, or if its
stretch holds missing data, a door opening or another defrost. Its row gives the first such reason.

An interval from the log is unknown if no pair counts. It's also unknown if the longest pair is at
least twice the shortest, since a defrost may then be false or hidden. Both are then shown, as in
`Interval uneven (0.12 h to 1.00 h)`. A cabinet whose interval really varies that much needs
`--defrost-interval`.

There's no total if no defrost was measured, the interval is unknown, or it's shorter than a
measured stretch. The report and the picture then say which. With no window, the option changes
nothing.

### Each cycle's figures
To show which cycle is the odd one, `--list-cycles` ends the report with a row for each complete
cycle, whether or not there's a window. These are five of the sample's 68:

    out/fridge measure out/log.csv --list-cycles

```text
Cycle    40: lines 15083 to 15422, 56.5 min (defrost, recovery)
Cycle    41: lines 15422 to 15918, 82.7 min (recovery)
Cycle    42: lines 15918 to 16269, 58.5 min, 31.920 W, 0.766 kWh/day, top shelf 5.426 °C, middle shelf 3.920 °C, bottom shelf 2.514 °C (undisturbed)
Cycle    45: lines 16978 to 17332, 59.0 min, 31.219 W, 0.749 kWh/day, top shelf 5.426 °C, middle shelf 3.919 °C, bottom shelf 2.513 °C (in window)
Cycle    63: lines 23388 to 23633, 40.8 min (door opening)
```

A row has the lines of the cycle's start and the next start, its length, its mean power, its energy
scaled to 24 hours if the log has a window, and each shelf's mean. A disturbed cycle has only its
lines and length, and then each of `defrost`, `recovery`, `door opening` and `missing data` that it
holds any of.

### The picture
`-o FILE` saves the picture, whether or not there's a window. It replaces only an empty file, or one
whose first element is `svg`, after any XML declaration, doctype, comments or white space. It refuses
to overwrite anything else, such as an HTML page with an SVG inside it.

With `--with-defrosts`, the picture marks each measured stretch with a bar above the traces, and
shows both figures.

The overlay draws every cycle, but in less detail if the log is long and noisy. An unusual cycle or
a one-second spike still shows, unless it's about as small as the worst noise in its column of the
log.

### Exit codes
| Code | What it means |
|-|-|
| 0 | There's a window, and a total if you asked for one. |
| 1 | No run of cycles is stable enough. |
| 2 | An option or the log is bad, or a file can't be read or saved. |
| 3 | There's a window, but not the total that you asked for. |

## Known limits
### Cycles and recovery
- A heater that draws less than `--heater-power` is taken for the compressor.
- Dropouts with less than `--min-run` between them add up to a rest, which can add a cycle.
- Inrush that peaks in a run's second reading is counted as a spike.
- A steady stage whose runs are longer than the log's median can be all recovery, unless you raise
  `--recovery-margin`.

### Defrosts and the total
- A heater that pauses, a hard recovery run, or a train of spikes that's on for half of
  `--min-defrost` can each be a false defrost. The train can add a cycle, too.
- One reading is a defrost if its step lasts `--min-defrost`. So for a log of 5-minute steps, raise
  that option, or every inrush that's caught is one.
- If a gap that's shorter than `--min-defrost` hides one end of a pulsed defrost, too little may be
  left to recognize. Its recovery can then be measured.
- A false or hidden defrost can pass the check for an uneven interval, and spoil the total, as when
  only one pair counts. So compare the `Defrost` rows with the picture.
- A power cut that's logged as 0 W counts toward the interval.
- A log that begins between a heater's pulses times that defrost late, from the first pulse that's
  seen.

### Doors
- Only a column named `door` is a switch. By any other name it's read as a shelf.
- Without a switch, an opening that warms no shelf quickly isn't seen. Nor is one during heating,
  which then counts in the extra.
- Without a switch, a door that's left ajar can be the whole window, since only the first rise is an
  opening.
- Any quick warming of a shelf is taken for an opening. If it comes just after the heater stops, that
  defrost isn't measured.
- With steps of 5 minutes, a shelf's usual warming from one reading to the next can be taken for an
  opening in every cycle, unless you raise `--door-rise`.

### The logger
- A dead probe's code that's within range, such as -127, is read as a temperature and meets the
  limits.
- The default `--max-step` sees no gaps if most steps have lost a row. If the logger slows down for
  part of a test, that part may be all gaps. Set the option for such logs.

### The picture's size and layout
- Two weeks of noisy one-second readings from five shelves make a picture of under 5 MB if the cycles
  last 10 minutes, but of 5.4 MB if they last 5 minutes. Breaks for missing data are always drawn, so
  some 50,000 of those can take it past 5 MB too.
- A very long file name runs off the picture's title.
- The overlay cuts each cycle off at 1.5 times the median cycle's length. In a log with two stages,
  that can hide most of each measured cycle.

## What's proved, and what's tested
The proofs begin with the log's readings, once they've been read and rounded, and end with the
values that are worked out. An event here means what "How events are recognized" says, which
src/power_rules.stet and src/disturbance_rules.stet define exactly. The proofs can't say that the
options suit your refrigerator, or rule out the known limits.

`stet prove` checks the proofs, and `stet test --scripts` runs the tests.

### Proved
These hold of every analysis that finishes:
- The log is cut at every compressor start, and nowhere else. The window begins and ends at a start.
- No cycle begins with a brief spike: from its start, every reading for at least `--min-run` reaches
  `--compressor-power`.
- A cycle is called disturbed exactly when it holds some of a defrost, a recovery, a door opening or
  missing data. The window holds none of those.
- An undisturbed cycle's mean power, and its mean on each shelf, are those of its readings over
  time, rounded to 0.001.
- The window is the longest run of undisturbed cycles that meets every limit, and there's a window
  exactly when there's such a run. Of two that tie, the later is taken.
- The steady figure is the window's energy scaled to 24 hours, rounded to a watt-hour.
- Without a window, there's no steady figure, total or cycle's daily energy to show.

In case an event's definition is wrong, src/harms.stet also proves these simple cases. In them, a
plain run stays at the compressor's power for `--min-run`, with no surge, and a plain rest stays
below it for `--min-rest`.
- Unbroken heating for `--min-defrost` is a defrost. The window holds no part of it, nor of the
  wait, plain run and rest after it.
- Nor does it hold the first run after the log's start, or after `--min-defrost` in which the power
  is unknown or at the heater's.
- Where no power is missing, surges that add up to less than half of `--min-defrost` are no defrost.
- Inside the window, no shelf warms by `--door-rise` from one reading to the next, or between two
  that are within `--door-time`. Nor does it warm by the scaled rise since the latest reading that's
  at least `--door-time` earlier.
- However the steps fall, no shelf in the window warms at `--door-rise` per `--door-time`, or
  faster, in every step for as long as `--door-time`.
- A plain rest and then a plain run are always a start. Power that goes off within `--min-run`, or
  is as high as the heater's until it goes off, never is.
- After a plain run, a dropout that's briefer than `--min-rest` gives no start, unless the heater's
  power is reached in it.
- A log with no missing data, open door, quick warming or reading at the heater's power has no
  disturbed cycle once its opening recovery is over, which goes by the table's rule. With
  `--min-cycles 1`, one plain cycle of `--min-length` after that is enough for a figure.

These hold with `--with-defrosts`:
- The sides, each defrost's stretch and extra or its reason, the interval, and the total or its
  reason all follow "The defrosts' share". Starting from the window's rounded means, the total and
  its means are exact until they're rounded to 0.001.
- A measured stretch begins and ends at a compressor start. It holds all of one defrost and its
  recovery, and no other defrost, door opening or missing data.
- No unknown power that lasts `--min-defrost` is in a pair that counts toward the interval.
- A total never uses an interval from the log whose longest pair is at least twice its shortest.
- If no measured extra is negative, the total's mean power is at least the window's.

These hold of the rows' values with `--list-cycles`:
- Every complete cycle has exactly one row, in order, with its lines and its length rounded to
  0.1 min. Those marked `in window` are just the window's.
- An undisturbed cycle's means are the ones that the limits were judged on, so any two rows in the
  window are within the limits on spread.
- It has a daily energy exactly when the log has a window. That's its readings' energy scaled to 24
  hours, rounded to a watt-hour.
- A disturbed cycle's row names just what its readings show, each kind once and in order.

These hold of the `measure` command:
- Unless it stops with an error, it exits with 0 or 3 exactly when "Exit codes" says so.
- It saves the picture over a file only if that was empty or looked like an SVG just before.

### Only tested
- Reading the log and the options is only tested, as is the default `--max-step`. Every run checks
  that the log's times rise, and that each reading has every shelf and is in range.
- Printing the report and drawing the picture are only tested. That includes showing no energy figure
  when there's no window, and the picture's size and detail.
- The counts of events, the closest run that's shown when there's no window, the spread and drift
  that are shown, and the rounding of extras and hours are only tested.
- Telling an SVG from another file is only tested.
- That the program doesn't crash is only tested. The largest test is two weeks of one-second
  readings, which take about a second and 200 MB, or a few seconds if they're noisy.
