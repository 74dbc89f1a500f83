#!/bin/sh
# Runs the built program with files in the inbox that are too large to read. They're sparse, so they
# take no room on the disk.
set -eu
header=meter,start,revision,wh
noon=2026-11-30T12:00:00+09:00

# Takes a file's name and its size. Each kind of run has to report it, and go on with the rest.
check_refused() {
  rm -rf inbox archive
  mkdir -p "$(dirname "inbox/$1")" archive
  printf '%s\n' $header r,$noon,1,100 > inbox/good.csv
  printf '%s' $header > "inbox/$1"
  truncate -s "$2" "inbox/$1"
  for options in '' '--statement 2026-11' '--meter r' --apply; do
    code=0
    timeout 30 "$PROGRAM" inbox archive --today 2026-12-10 $options > report 2> errors || code=$?
    echo "meter-compact: inbox/$1: a delivery can't have more than 250,000,000 bytes" |
      diff - errors
    test $code = 1
    grep -q '100 Wh' report
  done

  test "$(find inbox -type f)" = "inbox/$1"
}

check_refused big.csv 1T
check_refused big.csv 250000001
check_refused roof/big.CSV.clearing 1T
check_refused ledgers/2026-11/big.csv 1T  # It's also read to see whether INBOX is an archive.

# Prints a file of exactly the given size, whose one reading is padded with zeros.
padded() {
  printf '%s\n%s' $header "r,$noon,1,"
  head -c $(($1 - ${#header} - ${#noon} - 10)) /dev/zero | tr '\0' 0
  echo 100
}

# One of exactly the largest size is read.
rm -rf inbox archive
mkdir inbox archive
padded 250000000 > inbox/largest.csv
test "$(wc -c < inbox/largest.csv)" -eq 250000000
"$PROGRAM" inbox archive --today 2026-12-10 --apply > report
test -z "$(ls -A inbox)"

# The archive's files have no such limit.
padded 250000001 > archive/2026-11/r.csv
"$PROGRAM" inbox archive --today 2026-12-10 --statement 2026-11 > report
grep -q 'ready to bill, 100 Wh' report
