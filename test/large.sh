#!/bin/sh
# Measures two weeks of readings, one a second from five shelves, with 2,015 short cycles.
set -eu

# Each cycle is 240 s at 100 W and 360 s at 2 W, which is 0.989 kWh a day. One row is lost on day 3.
awk 'BEGIN {
  print "time,power,a,b,c,d,e"
  for (second = 0; second < 14 * 86400; second++) {
    if (second == 200000) continue
    phase = (second + 300) % 600
    t = phase < 240 ? 0.5 - phase / 480 : (phase - 240) / 720
    printf "%d,%d,%.2f,%.2f,%.2f,%.2f,%.2f\n", second, phase < 240 ? 100 : 2, t + 5, t + 4, t + 3, t - 17, t - 19
  }
}' > large.csv

"$PROGRAM" measure large.csv -o large.svg > out

# The log begins in a rest, so its first cycle is a possible recovery.
grep -F '2015 complete, 2013 undisturbed' out
grep -F '55.58 h to 335.92 h' out
grep -F '0.989 kWh/day' out
grep -qF '>0.989 kWh/day<' large.svg

# The picture stays small enough to open.
test "$(wc -c < large.svg)" -lt 5000000

# So does that of a log that lost every seventh row, which has no window.
awk 'NR % 7 != 3' large.csv > holes.csv
code=0
"$PROGRAM" measure holes.csv -o holes.svg > out || code=$?
test "$code" = 1
test "$(wc -c < holes.svg)" -lt 5000000
