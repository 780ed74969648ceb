#!/bin/sh
# Measures two weeks of readings, one a second from five noisy shelves, with a defrost every hour.
set -eu

# Each cycle is 240 s at 100 W and 360 s at 2 W, which is 41.2 W. In every sixth, a 200 W heater is
# on for 300 s of the rest. That's 16.5 Wh extra, so the true mean is 57.7 W, or 1.385 kWh a day.
awk 'BEGIN {
  srand(1)
  printf "time,power,a,b,c,d,e"
  for (second = 0; second < 14 * 86400; second++) {
    phase = second % 600
    is_heating = second % 3600 >= 2640 && second % 3600 < 2940
    printf "\n%d,%d", second, phase < 240 ? 100 : is_heating ? 200 : 2
    for (shelf = 0; shelf < 5; shelf++) printf ",%.3f", 4 + 0.2 * rand()
  }
}' | "$PROGRAM" measure - --with-defrosts --list-cycles --min-length 30m -o defrosts.svg > out

# The last defrost has no side after it.
test "$(grep -c ': 16.5 Wh extra' out)" = 335
grep -F 'Defrost  335.73 h, line 1208642: not measured (not settled after)' out
grep -F 'Interval 1.00 h (mean of 335)' out
grep -F 'Total    1.385 kWh/day' out
grep -qF '>1.385 kWh/day<' defrosts.svg
grep -qF '>Defrosts measured: 335 of 336<' defrosts.svg
test "$(wc -c < defrosts.svg)" -lt 5000000

# Each defrost disturbs its own cycle and the next.
test "$(grep -c '^Cycle ' out)" = 2014
test "$(grep -c ' 10.0 min (defrost, recovery)$' out)" = 336
test "$(grep -c ' 10.0 min (recovery)$' out)" = 335
test "$(grep -c ' 10.0 min, 41.200 W, 0.989 kWh/day, .*(undisturbed)$' out)" = 1339
test "$(grep -c ' 10.0 min, 41.200 W, 0.989 kWh/day, .*(in window)$' out)" = 4
grep -F 'Cycle    2014: lines 1208402 to 1209002, ' out
