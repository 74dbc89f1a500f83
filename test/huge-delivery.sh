#!/bin/sh
# Runs the built program with files in the inbox that are too large to read. They're sparse, so they
# take no room on the disk.
set -eu
header=meter,start,revision,wh
noon=2026-11-30T12:00:00+09:00

# Takes a file's name and its size. Each kind of run has to report it, and go on with the rest.
check_refused() {
  rm -rf inbox archive
  mkdir -p "$(dirname "inbox/$1")" archive
  printf '%s\n' $header r,$noon,1,100 > inbox/good.csv
  printf '%s' $header > "inbox/$1"
  truncate -s "$2" "inbox/$1"
  for options in '' '--statement 2026-11' '--meter r' --apply; do
    code=0
    timeout 30 "$PROGRAM" inbox archive --today 2026-12-10 $options > report 2> errors || code=$?
    echo "meter-compact: inbox/$1: a delivery can't have more than 250,000,000 bytes" |
      diff - errors
    test $code = 1
    grep -q '100 Wh' report
  done

  test "$(find inbox -type f)" = "inbox/$1"
}

check_refused big.csv 1T
