#!/bin/sh
# Tests the output and exit codes of the built program, $PROGRAM. It runs in an empty folder.
set -eu

# Runs a command, saves what it prints in the files out and err, and checks its exit code.
expect_exit() {
  expected_code=$1
  shift
  code=0
  "$@" > out 2> err || code=$?
  if [ "$code" != "$expected_code" ]; then
    echo "$*: expected exit code $expected_code, but got $code: $(cat err)"
    exit 1
  fi
}

expect_text() {
  grep -qF -- "$2" "$1" || { echo "expected '$2' in $1, but got: $(cat "$1")"; exit 1; }
}

cat > plan.json <<'END'
{"cell_size": 10, "rate_count": 2, "products": [{"name": "urea", "max_rate": 150}],
 "zones": [{"rates": {"urea": 125}, "outline": [[0, 0], [40, 0], [40, 10], [0, 10]]}],
 "excluded": [{"outline": [[12, 0], [13, 0], [13, 10]]}]}
END
cp plan.json original.json

expect_exit 0 "$PROGRAM" write plan.json map
expect_text out 'urea: 4 kg'
expect_exit 0 "$PROGRAM" show map
expect_text out '1.11'
expect_text out 'urea: 4 kg'

ln -s plan.json link
expect_exit 2 "$PROGRAM" write plan.json link
expect_text err 'would overwrite the plan'
expect_exit 1 "$PROGRAM" write map plan.json
cat plan.json | expect_exit 2 "$PROGRAM" write /dev/stdin plan.json
cmp plan.json original.json

expect_exit 2 "$PROGRAM" write plan.json missing/map
expect_text err 'no such file or folder'
expect_exit 1 "$PROGRAM" show plan.json
expect_text err "isn't a rate map"

# What's printed would be mixed into the map, or lost.
expect_exit 2 "$PROGRAM" write plan.json /dev/stdout
expect_text err 'would be mixed'
