#!/bin/sh
# A map is never sent to the terminal that `write` prints on.
set -eu

if ! script -qec true /dev/null < /dev/null > /dev/null 2>&1; then
  echo "it needs util-linux's script, to make a terminal" > "$SKIP_FILE"
  exit 0
fi

cp "$(dirname "$0")/capped.json" plan.json
echo "ratemap: the map would be mixed up with what's printed" > refusal

# Runs `write` on a new terminal, with these words after the plan. `printed` gets all that it says.
write() {
  : > redirected
  code=0
  script -qec "\"\$PROGRAM\" write plan.json $1" /dev/null < /dev/null > screen || code=$?
  tr -d '\r' < screen | cat - redirected > printed
}

expect_refusal() {
  write "$1"
  if [ "$code" != 2 ] || ! cmp -s printed refusal; then
    echo "$1: expected a refusal, but got exit code $code: $(cat -v printed)"
    exit 1
  fi
}

expect_success() {
  write "$1"
  if [ "$code" != 0 ] || ! grep -qx '  urea: 4 kg' printed; then
    echo "$1: expected the order, but got exit code $code: $(cat -v printed)"
    exit 1
  fi
}

# Every name for the terminal is refused, whichever stream is on it, and by whichever name.
ln -s /dev/tty link
for streams in '' '> redirected' '2> redirected' '> /dev/tty 2>&1' '> /dev/null 2> /dev/tty'; do
  for name in /dev/stdout /dev/stderr /dev/tty /dev/stdin /dev/fd/2 '/dev/fd/3 3> /dev/tty' link '"$(tty)"'; do
    case "$name $streams" in
      '/dev/stdout > /dev/null'*) continue ;;  # That names /dev/null.
    esac
    expect_refusal "$name $streams"
  done
done

# Nothing is mixed if the map goes elsewhere, or if all that's printed does.
expect_success map
expect_success /dev/null
expect_success '/dev/null 2> /dev/null'
expect_success '/dev/null < /dev/null'
expect_success '/dev/tty > redirected 2>&1'
