#!/bin/sh
# A map never shares a file or a pipe with what's printed, by whatever name it's reached.
set -eu

# The advice is above the maximum, so that there's a warning as well as an order.
cp "$(dirname "$0")/capped.json" plan.json
"$PROGRAM" write plan.json map > order 2> warning

write() {
  code=0
  "$PROGRAM" write plan.json "$1" || code=$?
  echo "$code" > code
}

expect_refusal() {
  echo "ratemap: the map would be mixed up with what's printed" > refusal
  if [ "$(cat code)" != 2 ] || [ -s out ] || ! cmp -s err refusal; then
    echo "$1: expected a refusal, but got exit code $(cat code): $(cat err)"
    exit 1
  fi
}

ln -s out link
for name in /dev/stdout /dev/fd/1 /dev/stderr /dev/fd/2 out err link; do
  write "$name" > out 2> err
  expect_refusal "$name"
done

for name in /dev/stdout /dev/fd/1; do
  write "$name" 2> err | cat > out
  expect_refusal "$name, as a pipe"
done

# Nothing is spoiled if the map is thrown away, even along with the warnings.
"$PROGRAM" write plan.json /dev/null > out 2> /dev/null
cmp out order

# An old map is still replaced when both streams are pipes.
"$PROGRAM" write plan.json map 2>&1 | cat > out
cat warning order | cmp - out
