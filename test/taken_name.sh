#!/bin/sh
# A trip doesn't count as saved if a pipe, a folder or a link to elsewhere has taken its name.
set -e
"$PROGRAM" sample --scenario cold --out cold.fcl
echo "schedule citrus 1,2,3 1.11 14d 2h" >ship.txt
echo "container DEMU0000001 citrus 2027-01-01T00:00:00Z" >>ship.txt

mkdir pipe folder link broken_link
mkfifo pipe/DEMU0000001.fcl
mkdir folder/DEMU0000001.fcl
ln -s ../cold.fcl link/DEMU0000001.fcl
ln -s ../outside.fcl broken_link/DEMU0000001.fcl

for dir in pipe folder link broken_link; do
  code=0
  "$PROGRAM" release ship.txt cold.fcl --out-dir "$dir" >answer 2>error || code=$?
  if [ "$code" != 2 ] || ! grep -q "^coldcheck: DEMU0000001's trip can't be saved: " error; then
    echo "$dir: exit code $code, $(cat error)" >&2
    exit 1
  fi
  grep -q '^1 released' answer
done

test ! -e outside.fcl

# Nor is an input read through a link that leads out of --out-dir, though its real path will do.
mkdir papers
ln -s ../cold.fcl papers/download.fcl
code=0
"$PROGRAM" release ship.txt papers/download.fcl --out-dir papers >answer 2>error || code=$?
test "$code" = 2
test ! -s answer
"$PROGRAM" release ship.txt cold.fcl --out-dir papers >answer
