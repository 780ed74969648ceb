# fridge

Cuts a refrigerator's test log into compressor cycles, finds the longest run of them that meets
your stability limits, and gives that run's daily energy use. Its SVG shows the whole log with the
run shaded, the cycles laid over one another, and the result.

    stet release -o out/fridge
    out/fridge sample > out/log.csv
    out/fridge measure out/log.csv -o out/log.svg

```text
Log      25711 readings over 72.00 h
Shelves  top shelf, middle shelf, bottom shelf
Cycles   68 complete, 60 undisturbed
Events   2 defrosts, 2 door openings, 1 gap in the data, 6 power spikes
Window   47.74 h to 65.54 h, lines 16978 to 23388
         cycles                    18  (at least 3)
         length               17.81 h  (at least 6.00 h)
         power spread         4.350 %  (at most 5 %)
         power drift          1.870 %  (at most 2 %)
         temperature spread   0.011 K  (at most 0.5 K)
         temperature drift    0.004 K  (at most 0.2 K)
Energy   0.748 kWh/day (steady state, without defrosts)
```

If no window is stable enough, it exits with 1, says why, and draws the picture with no energy
figure. It exits with 2 for a bad option or log, or a file that it can't read or save.

## The log
A CSV file with a header, or `-` for standard input. Commas, semicolons or tabs separate its cells,
and numbers have a decimal point. A cell that's empty, `NaN`, `NA` or `N/A` is missing data.

| Column | Holds |
|-|-|
| `time` | seconds, or a date such as `2027-01-07 14:30:00`, with or without a zone |
| `power` | watts |
| `door`, if you have it | `0` or `closed`, `1` or `open` |
| every other column | a shelf's temperature in °C, unless you pass `--ignore COLUMN` |

## Your limits
The limits compare each cycle's mean power, and its mean temperature on each shelf. The defaults
come from no standard, so set your own:

    out/fridge measure out/log.csv --min-length 8h --power-spread 2 --temp-spread 0.25

| Option | Default | Limits |
|-|-|-|
| `--min-cycles`, `--min-length` | 3, 6h | how short a window may be |
| `--power-spread`, `--temp-spread` | 5 %, 0.5 K | the difference between any two of its cycles |
| `--power-drift`, `--temp-drift` | 2 %, 0.2 K | the difference between its first and last cycles |

## Your refrigerator
Check the two power levels against the picture: a heater that draws less than `--heater-power` is
taken for the compressor.

| Event | Is recognized by | Options |
|-|-|-|
| Compressor start | 30 W or more, but below the heater, for 2m, after 2m off | `--compressor-power`, `--min-run`, `--min-rest` |
| Defrost | 150 W or more for 5m | `--heater-power`, `--min-defrost` |
| Power spike | anything briefer than those | |
| Recovery | the first cycle after a defrost, and those that follow while their runs are over 20 % longer or stronger than the median run | `--recovery-margin` |
| Door opening | the `door` column, or a shelf that warms by 1 K within 2m | `--door-rise`, `--door-time` |
| Missing data | a missing cell, or rows over 1.5 times the median step apart | `--max-step` |

## What's proved, and what's tested
Proved of every analysis that finishes:
- The window begins and ends at a compressor start that was found. Finding them all is only tested.
- No cycle begins with a brief spike: from its start, every reading for at least `--min-run` reaches
  `--compressor-power`. That a spike or a dropout doesn't split a run is only tested.
- The window holds no missing value, gap or open door switch, and none of the disturbances that were
  found. Finding defrosts, recoveries and the door openings that only warm a shelf is only tested.
- The window meets every limit, no run of undisturbed cycles that does is longer, and there's a
  figure exactly when some such run does. Each cycle's means are only tested, and so is that a good
  cycle isn't called disturbed.
- The figure is the window's energy scaled to 24 hours, to the nearest watt-hour.

Reading the log and the options, the printed report and the picture are only tested, as is the
absence of crashes. A test runs two weeks of one-second readings, which take about 2 seconds and
300 MB.
