#!/bin/sh
# An exit code never gives a verdict whose report was lost. Trip 1 qualifies, and trip 2 doesn't.
"$PROGRAM" sample --out all.fcl || exit 1

expect_no_verdict() {
  "$PROGRAM" check all.fcl --trip "$1" --probes 1,2,3 --max-temp 1.11 --duration 14d --max-gap 2h 2>error
  code=$?
  if [ "$code" != 2 ] || ! grep -q '^coldcheck: .*standard output' error; then
    echo "trip $1, output $2: exit code $code, $(cat error)" >&2
    exit 1
  fi
}

for trip in 2 1; do
  expect_no_verdict "$trip" closed >&-
  if [ -c /dev/full ]; then expect_no_verdict "$trip" full >/dev/full; fi
done
