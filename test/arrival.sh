#!/bin/sh
# A plan that's saved at the map's path while `write` is working isn't replaced.
set -eu

# Each zone gives a warning. Together they overfill a pipe, so `write` waits there until they're read.
awk 'BEGIN {
  printf "{\"cell_size\": 10, \"rate_count\": 2, \"products\": [{\"name\": \"urea\", \"max_rate\": 100}],"
  printf "\"excluded\": [], \"zones\": ["
  for (i = 0; i < 4000; i++) {
    printf "%s{\"name\": \"%0500d\", \"rates\": {\"urea\": 125}, ", i ? "," : "", i
    printf "\"outline\": [[%d, 0], [%d, 0], [%d, 10]]}", i, i + 1, i
  }
  print "]}"
}' > slow.json

{
  code=0
  "$PROGRAM" write slow.json north.json 2>&1 > order || code=$?
  echo "$code" > code
} | {
  read -r _
  cp slow.json north.json
  tail -n 1 > refusal
}

cmp slow.json north.json
echo "ratemap: north.json: this isn't a rate map, so it won't be replaced" | cmp - refusal
[ "$(cat code)" = 2 ]
[ ! -s order ]
