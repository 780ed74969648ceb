#!/bin/sh
# Draws two weeks of noisy readings, one a second, with 2,014 short cycles.
set -eu

# Each cycle is 200 s at 90 W and 400 s at 2 W.
check_picture() {
  shelves=$1 watts=$2 kelvin=$3
  awk -v shelves="$shelves" -v watts="$watts" -v kelvin="$kelvin" 'BEGIN {
    srand(1)
    printf "time,power"
    for (shelf = 0; shelf < shelves; shelf++) printf ",s%d", shelf
    for (second = 0; second < 14 * 86400; second++) {
      phase = second % 600
      printf "\n%d,%.2f", second, (phase < 200 ? 90 : 2) + watts * rand()
      for (shelf = 0; shelf < shelves; shelf++) printf ",%.3f", 4 + kelvin * rand()
    }
  }' | "$PROGRAM" measure - -o noisy.svg > out
  grep -F '2014 complete, 2014 undisturbed' out

  bytes=$(wc -c < noisy.svg)
  echo "$*: $bytes bytes"
  test "$bytes" -lt 5000000
}

# The arguments are the number of shelves, and the noise in watts and in kelvin.
check_picture 3 3 0.2
check_picture 5 3 0.2
