#!/bin/sh
# An exit code never gives a verdict whose report was lost. Trip 1 qualifies, and trip 2 doesn't.
"$PROGRAM" sample --out all.fcl || exit 1

expect_no_verdict() {
  output=$1
  shift
  "$PROGRAM" "$@" 2>error
  code=$?
  if [ "$code" != 2 ] || ! grep -q '^coldcheck: .*standard output' error; then
    echo "$*, output $output: exit code $code, $(cat error)" >&2
    exit 1
  fi
}

lose_output() {
  expect_no_verdict closed "$@" >&-
  if [ -c /dev/full ]; then expect_no_verdict full "$@" >/dev/full; fi
}

for trip in 2 1; do
  lose_output check all.fcl --trip "$trip" --probes 1,2,3 --max-temp 1.11 --duration 14d --max-gap 2h

  echo "schedule citrus 1,2,3 1.11 14d 2h" >"ship$trip.txt"
  echo "container DEMU000000$trip citrus 2027-01-01T00:00:00Z" >>"ship$trip.txt"
  lose_output release "ship$trip.txt" all.fcl
done

# A released trip is saved first, in folders that weren't there, and stays.
"$PROGRAM" extract all.fcl --trip 1 --out one.fcl || exit 1
expect_no_verdict closed release ship1.txt all.fcl --out-dir papers/voyage7 >&-
cmp one.fcl papers/voyage7/DEMU0000001.fcl
