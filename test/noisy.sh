#!/bin/sh
# Draws two weeks of noisy readings, one a second, with 2,014 short cycles.
set -eu

# Each cycle is 200 s at 90 W and 400 s at 2 W. One has a one-second spike of 15 W, 400 s in.
check_picture() {
  shelves=$1 watts=$2 kelvin=$3 swing=$4
  awk -v shelves="$shelves" -v watts="$watts" -v kelvin="$kelvin" -v swing="$swing" 'BEGIN {
    srand(1)
    printf "time,power"
    for (shelf = 0; shelf < shelves; shelf++) printf ",s%d", shelf
    for (second = 0; second < 14 * 86400; second++) {
      phase = second % 600
      power = phase < 200 ? 90 : second == 600400 ? 15 : 2
      degrees = 4 + swing * (phase < 200 ? 1 - phase / 200 : (phase - 200) / 400)
      printf "\n%d,%.2f", second, power + watts * rand()
      for (shelf = 0; shelf < shelves; shelf++) printf ",%.3f", degrees + kelvin * rand()
    }
  }' | "$PROGRAM" measure - -o noisy.svg > out
  grep -F '2014 complete, 2014 undisturbed' out

  bytes=$(wc -c < noisy.svg)
  echo "$*: $bytes bytes"
  test "$bytes" -lt 5000000

  # Each cycle has a curve for its power, and one for each shelf.
  test "$(grep -c 'line overlaid' noisy.svg)" = $((2014 * (shelves + 1)))

  # Between 280 s and 560 s, the only point that's drawn above 10 W is the spike's.
  high=$(grep 'line overlaid' noisy.svg | tr L '\n' |
    awk '230 < $1 + 0 && $1 + 0 < 396 && $2 + 0 < 921 { print $1 }')
  test "$high" = 301.3
}

# The arguments are the number of shelves, the noise in watts and in kelvin, and the shelves' swing.
check_picture 3 3 0.2 0
check_picture 5 3 0.2 0
check_picture 5 6 0.4 1
check_picture 8 1 0.05 2
