#!/bin/sh
# Runs two 400 ha fields of many small zones: a satellite's pixels, and a yield monitor's patches.
set -eu

# Each takes a few seconds. This leaves room for a slow machine, but not for minutes.
ulimit -t 30

# Writes a plan with this many zones across and up, each so wide and long. The matrix (a, -b; b, a)
# turns them, and each coordinate is then up to `noise` out.
plan() {
  awk -v across="$1" -v up="$2" -v width="$3" -v long="$4" -v a="$5" -v b="$6" -v noise="$7" \
      -v more="$8" '
    function off() {
      seed = seed * 16807 % 2147483647
      return (2 * seed / 2147483647 - 1) * noise
    }

    function corner(i, j,  x, y) {
      x = a * i * width - b * j * long + off()
      y = b * i * width + a * j * long + off()
      return sprintf("[%.6f,%.6f]", x, y)
    }

    BEGIN {
      seed = 1
      print "{\"cell_size\": 12, \"rate_count\": 8, \"excluded\": [], " more " \"products\": ["
      print "{\"name\": \"N\", \"max_rate\": 250}, {\"name\": \"P\", \"max_rate\": 250},"
      print "{\"name\": \"K\", \"max_rate\": 250}], \"zones\": ["
      for (j = 0; j < up; j++) {
        for (i = 0; i < across; i++) {
          rate = 100 + int((i + j) / 20)
          printf "%s{\"rates\":{\"N\":%d,\"P\":%d,\"K\":%d},", i + j ? "," : "", rate, rate, rate
          printf "\"outline\":[%s,", corner(i, j)
          printf "%s,", corner(i + 1, j)
          printf "%s,", corner(i + 1, j + 1)
          printf "%s]}\n", corner(i, j + 1)
        }
      }
      print "]}"
    }' > plan.json
}

# Checks the order for each product, and the file's checksum and size. No model is quick enough for
# these fields, so the numbers are ones that two different ways of working out the advice agreed on.
expect_map() {
  "$PROGRAM" write plan.json map > printed 2>&1
  printf 'Order\n  N: %s kg\n  P: %s kg\n  K: %s kg\n' "$1" "$1" "$1" | cmp - printed
  [ "$(cksum < map)" = "$2" ]
}

plan 666 666 3 3 1 0 0 '"tramline": [[0, 0], [371.13, 160.77]],'
expect_map 52,966 '4034614755 13766'

plan 1000 166 2 12 0.92 0.39 0.05 ''
expect_map 50,711 '3694789877 17192'
