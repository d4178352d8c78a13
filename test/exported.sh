#!/bin/sh
# Runs a large export, with and without a tramline. Its round zone has 20,000 corners with twelve
# decimals, and its strip has a coordinate with a million.
set -eu

# Prints the corners of a circle with this radius, each with these digits after its centimetres.
circle() {
  awk -v r="$1" -v more="$2" 'BEGIN {
    for (i = 0; i < 20000; i++) {
      angle = i * 6.283185307 / 20000
      printf "%s[%.2f%s, %.2f%s]", i ? "," : "", 512000 + r * cos(angle), more, 5712000 + r * sin(angle), more
    }
  }'
}

# The strip is well inside one cell, so its margin makes no difference.
plan() {
  cat <<END
{"cell_size": 6, "rate_count": 4, "products": [{"name": "urea", "max_rate": 200}], $1
 "zones": [{"rates": {"urea": 120}, "outline": [$(circle 1000 "$2")]}],
 "excluded": [{"outline": [[511500.5$3, 5712000.5], [511503, 5712001], [511502, 5712001.5]]}]}
END
}

for tramline in '' '"tramline": [[512000, 5712000], [512004, 5712003]],'; do
  plan "$tramline" '' '' > trimmed.json
  plan "$tramline" 4999999999 "$(printf '%01000000d' 1)" > exported.json
  "$PROGRAM" write trimmed.json trimmed > trimmed.out 2>&1
  "$PROGRAM" write exported.json exported > exported.out 2>&1
  cmp trimmed exported
  cmp trimmed.out exported.out
done
