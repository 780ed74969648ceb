# Reviews

## 2027-01-07, of a05ff0e
The inputs below start from this log of hourly cycles, with a reading each minute:

    awk 'BEGIN { print "time,power,shelf"
      for (m = 0; m < 1440; m++) print m * 60 "," (m % 60 < 20 ? 100 : 2) ",4" }' > day.csv

### Bugs, worst first
**1. `--list-cycles` prints daily energy figures when no window is stable.**

    head -301 day.csv | tmp/main measure - --list-cycles

- Right answer: rows with no kWh/day. SPEC.md says "If no window is stable enough, no energy figure
  is printed", as does rule 5 of NOTES.md. The ticket doesn't lift that, and says "A value that
  can't be given is left out, with its comma". None of its cases lacks a window.
- The program says `none is stable enough` and exits with 1, but prints three rows like
  `Cycle    1: lines 62 to 122, 60.0 min, 34.667 W, 0.832 kWh/day, shelf 4.000 °C (undisturbed)`.
  The sample with `--min-length 24h` gets 58 such figures.

**2. `-o` destroys an HTML page that has an SVG inside it.**

    echo '<html><h1>Lab report</h1><svg></svg><p>Conclusions</p></html>' > report.html
    tmp/main measure day.csv -o report.html

- Right answer: keep the page, and exit with 2. README.md says that `-o` "replaces an earlier SVG,
  and refuses to overwrite anything else". The page fits the test for an SVG in NOTES.md, but it
  isn't one.
- The program replaces the page with the picture, gives no warning, and exits with 0.

**3. A half in a reading's fourth decimal can be rounded down.** This is only 0.001 K, but probes
that count in sixteenths of a degree give such readings.

    sed 's/,4$/,4.0625/' day.csv | tmp/main measure - --list-cycles

- Right answer: `shelf 4.063 °C`, and -18.187 for a shelf at -18.1875. The ticket and README.md say
  that halves go toward the higher number. NOTES.md lets readings be rounded, but gives no other
  direction.
- The program prints 4.062 and -18.188.

### For the owner to decide
Each of these follows the written rules, and gives a misleading answer with exit code 0.

The first three use day.csv's cycles for 48 h, with `--with-defrosts`, and 200 W in minutes 390 to
409 of every 720. That's 4 defrosts, 12.00 h apart, and a total of 0.964 kWh/day.
- **A gap with a surge at each end is a defrost, and shortens the interval.** A power cut could
  leave this. Put 400 W at minutes 1350 and 1380, and drop the rows for 1352 to 1379. That gives
  5 defrosts, 9.33 h and 1.002 kWh/day. The gap alone leaves the total right.
- **Spikes that pass for a heater change the total,** where README.md warns only of an added cycle.
  400 W at minutes 1325, 1327 and 1329 gives 5 defrosts, one more cycle, 9.00 h and 1.008 kWh/day.
  Two spikes are enough, if the row for 1327 is lost instead.
- **A defrost that a short gap hides lengthens the interval,** where README.md warns only of its
  recovery. Heat just in minutes 390, 392, 394 and 396 of every 720, and drop the rows for 1115 and
  1116. The interval goes from 12.00 h to 18.00 h, the total from 0.858 to 0.850, and the recovery
  is in the window.
- **A steady stage can be all "recovery", since runs are compared with the whole log's median.** Log
  48 h of 50 min at 100 W in every 120, then 15 h of 10 min in every 30, with 2 W between and no
  defrost. The window is the last 14.5 h, at 0.832 kWh/day. With `--recovery-margin 500` it's the
  first stage's 46 h, at 1.028.
- **A heater below `--heater-power` can be measured.** In day.csv, replace the run at minute 720
  with 15 min at 135 W. It's in the window, and no defrost is counted.
- **So can lost rows, if they're regular.** Drop minutes 1 and 3 of every 5 from day.csv. No gap is
  counted, and the window is 22 h.
- **So can a door opening with no switch,** if the shelf warms by only 0.9 K for five minutes.
- **A dead probe that reads -127 throughout meets the limits,** since that code is within range.

### Also tried, with no bug found
- 1,500 generated logs with uneven steps, pulsed heaters, spikes, gaps and doors. Their 21,058 cycle
  rows, steady figures, extras and 81 totals match exact fractions worked out from the lines that the
  report names. Nothing panicked, and every picture is valid XML and shows the report's figures.
- Byte-order marks, line endings, blank lines, each separator, other encodings, markup and control
  characters in names, 16 forms of time, extreme numbers and options, and a log that's empty, cut
  short or there twice. Each is read as documented, or refused.
- `-o` on the log itself (by links and standard input), a link to a text file, a dangling link and a
  folder. Piping `sample` into `measure`, and looking at its picture.
- Two weeks of one-second readings (0.7 s, 200 MB), and a year of 26,278 cycles (2.2 s).
- A run that's 6 s too short is rightly refused, though it reads `6.00 h  (at least 6.00 h)  NOT MET`.
