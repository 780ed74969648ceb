# Reviews

## 2027-01-07, of a05ff0e
The inputs below start from this log of hourly cycles, with a reading each minute:

    awk 'BEGIN { print "time,power,shelf"
      for (m = 0; m < 1440; m++) print m * 60 "," (m % 60 < 20 ? 100 : 2) ",4" }' > day.csv

### Bugs, worst first
**1. `--list-cycles` prints daily energy figures when no window is stable.**

    head -301 day.csv | tmp/main measure - --list-cycles

- Right answer: rows with no kWh/day. SPEC.md says "If no window is stable enough, no energy figure
  is printed", as does rule 5 of NOTES.md. The ticket doesn't lift that, and says "A value that
  can't be given is left out, with its comma". None of its cases lacks a window.
- The program says `none is stable enough` and exits with 1, but prints three rows like
  `Cycle    1: lines 62 to 122, 60.0 min, 34.667 W, 0.832 kWh/day, shelf 4.000 °C (undisturbed)`.
  The sample with `--min-length 24h` gets 58 such figures.

**2. `-o` destroys an HTML page that has an SVG inside it.**

    echo '<html><h1>Lab report</h1><svg></svg><p>Conclusions</p></html>' > report.html
    tmp/main measure day.csv -o report.html

- Right answer: keep the page, and exit with 2. README.md says that `-o` "replaces an earlier SVG,
  and refuses to overwrite anything else". The page fits the test for an SVG in NOTES.md, but it
  isn't one.
- The program replaces the page with the picture, gives no warning, and exits with 0.

**3. A half in a reading's fourth decimal can be rounded down.** This is only 0.001 K, but probes
that count in sixteenths of a degree give such readings.

    sed 's/,4$/,4.0625/' day.csv | tmp/main measure - --list-cycles

- Right answer: `shelf 4.063 °C`, and -18.187 for a shelf at -18.1875. The ticket and README.md say
  that halves go toward the higher number. NOTES.md lets readings be rounded, but gives no other
  direction.
- The program prints 4.062 and -18.188.

### For the owner to decide
Each of these follows the written rules, and gives a misleading answer with exit code 0.

The first three use day.csv's cycles for 48 h, with `--with-defrosts`, and 200 W in minutes 390 to
409 of every 720. That's 4 defrosts, 12.00 h apart, and a total of 0.964 kWh/day.
- **A gap with a surge at each end is a defrost, and shortens the interval.** A power cut could
  leave this. Put 400 W at minutes 1350 and 1380, and drop the rows for 1352 to 1379. That gives
  5 defrosts, 9.33 h and 1.002 kWh/day. The gap alone leaves the total right.
- **Spikes that pass for a heater change the total,** where README.md warns only of an added cycle.
  400 W at minutes 1325, 1327 and 1329 gives 5 defrosts, one more cycle, 9.00 h and 1.008 kWh/day.
  Two spikes are enough, if the row for 1327 is lost instead.
- **A defrost that a short gap hides lengthens the interval,** where README.md warns only of its
  recovery. Heat just in minutes 390, 392, 394 and 396 of every 720, and drop the rows for 1115 and
  1116. The interval goes from 12.00 h to 18.00 h, the total from 0.858 to 0.850, and the recovery
  is in the window.
- **A steady stage can be all "recovery", since runs are compared with the whole log's median.** Log
  48 h of 50 min at 100 W in every 120, then 15 h of 10 min in every 30, with 2 W between and no
  defrost. The window is the last 14.5 h, at 0.832 kWh/day. With `--recovery-margin 500` it's the
  first stage's 46 h, at 1.028.
- **A heater below `--heater-power` can be measured.** In day.csv, replace the run at minute 720
  with 15 min at 135 W. It's in the window, and no defrost is counted.
- **So can lost rows, if they're regular.** Drop minutes 1 and 3 of every 5 from day.csv. No gap is
  counted, and the window is 22 h.
- **So can a door opening with no switch,** if the shelf warms by only 0.9 K for five minutes.
- **A dead probe that reads -127 throughout meets the limits,** since that code is within range.

### Also tried, with no bug found
- 1,500 generated logs with uneven steps, pulsed heaters, spikes, gaps and doors. Their 21,058 cycle
  rows, steady figures, extras and 81 totals match exact fractions worked out from the lines that the
  report names. Nothing panicked, and every picture is valid XML and shows the report's figures.
- Byte-order marks, line endings, blank lines, each separator, other encodings, markup and control
  characters in names, 16 forms of time, extreme numbers and options, and a log that's empty, cut
  short or there twice. Each is read as documented, or refused.
- `-o` on the log itself (by links and standard input), a link to a text file, a dangling link and a
  folder. Piping `sample` into `measure`, and looking at its picture.
- Two weeks of one-second readings (0.7 s, 200 MB), and a year of 26,278 cycles (2.2 s).
- A run that's 6 s too short is rightly refused, though it reads `6.00 h  (at least 6.00 h)  NOT MET`.

## 2027-01-07, second review, of a8964bf
The code hasn't changed, so the findings above are still open. This review looked at what that one
didn't: the logger's pace, the picture, the figures that are only tested, and odd outputs.

### Bugs, worst first
**1. A door opening is measured if the logger's steps are a millisecond over a minute.** Here the
shelf warms steadily from 4 °C to 8.8 °C in six minutes, at lines 732 to 738.

    awk 'BEGIN { print "time,power,shelf"
      for (m = 0; m < 1440; m++) { d = m < 736 ? m - 730 : 742 - m
        printf "%.3f,%d,%.1f\n", m * 60.001, (m % 60 < 20 ? 100 : 2), 4 + (d > 0 ? d * 0.8 : 0) }
    }' | tmp/main measure -

- Right answer: 1 door opening, and a window of 1.00 h to 12.00 h. The shelf warms by 1.6 K in every
  2m, and README.md says that 1 K is an opening. It even lists "No shelf warms by `--door-rise`
  within `--door-time` inside the window" as proved, though that holds only of pairs of readings.
  The same warming gets the right answer with steps of 60, 90 or 120 s.
- The program says `0 door openings`, measures 1.00 h to 23.00 h, and exits with 0.

**2. With 5-minute steps, a shelf's slow warming is a door opening, so a steady log gets no figure.**
Here every cycle is the same, and a freezer's shelf warms by 0.2 K a minute during each rest.

    awk 'BEGIN { print "time,power,shelf"
      for (m = 0; m < 1440; m += 5) { p = m % 60
        print m * 60 "," (p < 30 ? 100 : 2) "," (p < 30 ? -15 - p / 5 : -27 + p / 5) }
    }' | tmp/main measure -

- Right answer: no opening, a window of 22 h, and 1.224 kWh/day. README.md's rule is "1 K within
  2m", and this is 0.4 K. Rule 5 of NOTES.md says that a stable window is found.
- The program says `24 door openings` and `every cycle is disturbed`, and exits with 1, even with
  `--door-time 10s`. It gives the right answer with `--door-rise 2.5`.
- The test "a jump is seen even if readings are further apart than door_time" shows that the author
  meant this, but README.md, NOTES.md and `--help` give no such rule. If the owner wants it, the
  fault is in them.

**3. Minor: two weeks of 5-minute cycles make a picture of over 5 MB.**

    awk 'BEGIN { srand(1); printf "time,power,a,b,c,d,e"
      for (s = 0; s < 14 * 86400; s++) {
        printf "\n%d,%.2f", s, (s % 300 < 135 ? 90 : 2) + 3 * rand()
        for (k = 0; k < 5; k++) printf ",%.3f", 4 + 0.2 * rand() }
    }' | tmp/main measure - -o big.svg

- Right answer: under 5 MB, as README.md promises for "two weeks of one-second readings from five
  shelves". Its one exception is for missing data, and this log has none.
- The picture is 5.4 MB. A similar log of 6-minute cycles takes 4.5 MB.

**4. Minor: a long file name runs off the picture.** Save the sample under this name, and draw it
with `--with-defrosts`:

    2027-01-07_chamber-3_model-RF28T5001SR_serial-0A1B2C3D4E_ambient-32C_thermostat-mid_run-02.csv

- Right answer: a title that fits. The ticket for the defrosts' share says of the picture that
  "Nothing overlaps or is cut off".
- In Chromium the title stops at `32C_therm`, so runs 01 and 02 would show the same one.

### For the owner to decide
Each of these follows the written rules, and exits with 0.

The first four use the first review's 48 h log, whose interval is 12.00 h and total 0.964 kWh/day.
- **A heater that pauses for 2 min is two defrosts, and the 10 min between them is an interval.**
  Put 2 W in minutes 1118 and 1119. That gives 9.00 h and 1.008 kWh/day.
- **A hard recovery run is a second defrost, with the same result.** Put 155 W in minutes 1140 to
  1145.
- **A power cut that's logged as 0 W counts toward the interval.** Insert 6 h of 0 W at minute 600,
  and move the rest later. That gives 14.00 h and 0.945 kWh/day, and the Events row doesn't change.
- **A log that begins between a heater's pulses times that defrost from its first pulse that's
  seen.** Heat instead in the even minutes from 380 to 414 of every 720, and keep minutes 407 to
  1799. The interval is 11.53 h. Begin a minute sooner, on a pulse, and it's `unknown`.
- **With no switch, a door that's left ajar can be the whole window.** From minute 480 of day.csv,
  put the shelf at 9 °C and make each run 23 min. Only the rise is an opening, and 9.00 h to 23.00 h
  is measured, at 0.950 kWh/day in place of 0.832.
- **The overlay can cut off most of every measured cycle.** Draw the first review's two-stage log
  with `--recovery-margin 500`. It shows 45 min of the window's 120-minute cycles, so they're a flat
  line at 100 W, as if the compressor never stopped. Nothing says that they were cut.
- **Inrush is counted as a spike if it peaks in a run's second reading.** Log day.csv's cycles each
  second, and begin each run with 60 W and then 600 W. The report has 24 power spikes.

### Also tried, with no bug found
- 600 generated logs with known events and many ties, 418 of them with no window. The counts of
  events are right. The window's or closest run's size, spread and drift match a search of every run
  in the listed cycles. The picture shades just the window, and overlays as many cycles in its color.
  Without a window, it has no kWh.
- The same logs as Unix times with a fraction, and as dates across a leap day and a change of zone.
  Each gives the same report.
- Two weeks of one-second readings with 336,534 gaps, with 164,934 spikes, or with a week of
  flickering power cells, each with `--list-cycles`, `--with-defrosts` and `-o`: under 3 s in a
  release. Five shelves that flicker between two values take 5 to 16 s to draw.
- Eight runs that save one picture at once, `-o` on a device or in a missing folder, standard output
  on a full disk, a file name that isn't UTF-8, and the report or the picture given as the log.
- Times such as `1.5h`, `1d` and `6h30m`, a repeated option, and malformed values, which are refused.
