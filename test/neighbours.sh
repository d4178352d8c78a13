#!/bin/sh
# Zones that only meet their neighbours are quick, whatever their shape and angle. Each field here
# is cut into so many that time in step with their square would be minutes, and it has to give the
# same map as it does in one piece.
set -eu

ulimit -t 10

# Writes the plan for a square that's 2 km across, cut into n zones of this shape, or n pairs.
# The matrix (a, -b; b, a) turns it, and leaves every corner on a whole centimetre.
plan() {
  awk -v shape="$1" -v n="$2" -v a="$3" -v b="$4" '
    function at(x, y) { return sprintf("[%de-2,%de-2]", a * x - b * y, b * x + a * y) }
    function box(west, south, east, north) {
      return at(west, south) "," at(east, south) "," at(east, north) "," at(west, north)
    }

    function zone(corners) {
      printf "%s{\"rates\": {\"N\": 125}, \"outline\": [%s]}\n", zones++ ? "," : "", corners
    }

    BEGIN {
      side = 40000
      print "{\"cell_size\": 100, \"rate_count\": 16, \"excluded\": [],"
      print "\"products\": [{\"name\": \"N\", \"max_rate\": 200}], \"zones\": ["
      if (shape == "whole") zone(box(0, 0, side, side))
      for (i = 0; i < n; i++) {
        from = side * i / n
        to = side * (i + 1) / n
        if (shape == "passes") zone(box(from, 0, to, side))
        if (shape == "wedges") {
          zone(at(0, 0) "," at(side, from) "," at(side, to))
          zone(at(0, 0) "," at(from, side) "," at(to, side))
        }
        if (shape == "headlands") {
          zone(at(to, 0) "," at(to, to) "," at(0, to) "," at(0, from) "," at(from, from) "," at(from, 0))
        }
        if (shape == "bricks") {
          joint = 1 + i * 7919 % (side - 1)
          zone(box(from, 0, to, joint))
          zone(box(from, joint, to, side))
        }
      }
      print "]}"
    }'
}

for turn in '5 0' '4 3' '0 5' '-3 4'; do
  plan whole 0 $turn > whole.json
  "$PROGRAM" write whole.json whole > whole.out 2>&1
  for shape in passes wedges headlands bricks; do
    plan $shape 40000 $turn > cut.json
    "$PROGRAM" write cut.json cut > cut.out 2>&1 && cmp whole cut && cmp whole.out cut.out || {
      echo "$shape, turned by $turn: it was too slow, or gave another map"
      exit 1
    }
  done
done
