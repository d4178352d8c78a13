#!/bin/sh
# Runs 10,000 tiny zones and a sliver, on the largest grid, under a zone that covers half of it.
set -eu

side=2684313.6
{
  echo '{"cell_size": 655.35, "rate_count": 2, "excluded": [],'
  echo ' "products": [{"name": "lime", "max_rate": 9}, {"name": "urea", "max_rate": 9}], "zones": ['
  echo '{"rates": {"lime": 0}, "outline": [[0, 0], [2684313.59, 2684313.58], [2684313.6, 2684313.59]]},'

  # Each has an area of half a square centimetre. Every other one is below the diagonal.
  awk 'BEGIN {
    for (i = 1; i <= 10000; i++) {
      x = 268 * i
      y = x + (i % 2 ? 1 : -1)
      printf "{\"rates\": {\"lime\": 0}, \"outline\": [[%d, %d], [%d.01, %d], [%d, %d.01]]},\n", x, y, x, y, x, y
    }
  }'

  echo "{\"rates\": {\"lime\": 9}, \"outline\": [[0, 0], [$side, 0], [$side, $side]]}]}"
} > plan.json

"$PROGRAM" write plan.json map > order 2> warnings

seq 0 2 10000 | sed 's/.*/ratemap: warning: zones[&]: later zones hide its rate for lime/' > expected
echo 'ratemap: warning: urea gets nothing on any cell' >> expected
cmp expected warnings
