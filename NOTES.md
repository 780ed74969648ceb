# Notes

## Rules that must always hold
1. The measuring window is a whole number of complete cycles, from one compressor start to another.
2. The window holds no defrost, recovery, door opening or missing data. Unbroken heating for
   `--min-defrost` is always a defrost. The first run after the log's start, or after `--min-defrost`
   or more of unknown power, is always recovery. A warming that README.md calls a door opening is
   always one, whatever the steps.
3. A brief power spike never counts as a new cycle. In a log with no missing data, surges that add
   up to less than half of `--min-defrost` are never a defrost either.
4. The window meets all of the lab's limits, and no longer run of cycles does. If any run meets
   them, there's a window.
5. The steady daily energy is what the window used, scaled to 24 hours. With no window, no energy
   figure is printed or drawn, whatever the options.
6. A measured stretch is whole cycles. It holds all of one defrost and its recovery, and no door
   opening or missing data.
7. The total is the steady use plus the measured defrosts' mean extra, once per interval. If that
   interval comes from the log, no unknown power that lasts `--min-defrost` counts toward it, and its
   longest pair is less than twice its shortest.
8. With `--list-cycles`, every complete cycle has exactly one row. Its means are those that the
   limits were judged on, and the rows marked `in window` are just the window's.
9. The picture replaces only an empty file, or one whose first element is `svg`, whatever its
   doctype.

## Other rules
### Reading the log
- A log is refused, with the line, if a time doesn't increase, a power is outside 0 to 100,000 W, or
  a temperature is outside -273.15 to 500 °C. So an error code such as -999 has to be blanked first.
- A reading is rounded before its range is checked, so -0.0005 W is 0, and 500.0005 °C is refused.
- A date with no zone is taken as written: a clock put forward is a gap, and one put back is refused.
- Columns' names ignore case, and a column with no name isn't read. `--ignore` leaves out every
  column of its name, and any other name that's repeated gets the log refused.
- A reading holds until the next one. So the window's last line closes it and adds no energy, and
  the log's last reading and the last before a gap show no load.

### Runs, spikes and defrosts
- A run or a rest is timed between readings that show it, so a lone reading is never either.
- A rest adds up on both sides of a spike.
- A spike that runs straight into a start can't be told from inrush, and begins that cycle.
- A spike's energy counts, so a large one can put its cycle outside the limit on power spread.
- A compressor that never stops has no cycles, and gets no figure.
- A run that ends in missing data, or with the log, may have been long, so it doesn't end a recovery.

### Missing data and doors
- A gap's power is unknown from the row before it, and a missing cell's from its own row.
- A start that missing data hides isn't guessed: the cycles on each side count as one disturbed one.
- A missing value or an open door switch disturbs the step on each side of its reading.
- A shelf that warms while the heater is on, or across a gap, isn't a door opening.
- A shelf's missing cell isn't compared for a door opening, and no earlier reading stands in for it.
- An opening that a shelf shows runs from the last of the coldest readings that it rose from.

### The limits
- The longest window is the one with the most time.
- A limit on power is a percentage of the lower of the two means that are compared, whether those
  are two cycles', or a cycle's and the window's. A value at a limit meets it.

### The defrosts' share
- For the interval, a possible defrost ends where its unknown power does, or at the log's first
  reading. So a blank power cell inside a defrost can leave out the pair that this defrost begins.
- Pairs are compared by their exact times, so the rounded hours of an uneven interval may not look
  as if one is twice the other.
- The rows that `--with-defrosts` adds round a half toward the higher number, so -0.05 Wh is 0.0.
- `--settle-time` is accepted without `--with-defrosts`, and then does nothing.

### The list of cycles
- With no window, the closest run's cycles are only marked `undisturbed`.
- A cycle's number begins in the same column as the other rows' text, however many digits it has.
- A cycle's daily energy comes from its readings, so two rows with the same printed power can differ
  by 0.001 kWh/day.

### The picture
- A surge that's off the power scale is drawn at its top.
- `-o` keeps a file that has only white space, and an SVG with a byte-order mark or an instruction
  such as `<?xml-stylesheet ?>` before its first element.
