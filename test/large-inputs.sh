#!/bin/sh
# Previews 100,000 rows, spread in each way that an inbox can grow. Each takes about a second, or
# minutes if the time grows with the square of the input.
set -eu
mkdir archive

# Takes a name, an awk statement that changes row i, and the exit code and summary to expect.
check() {
  mkdir "$1"
  awk -v inbox="$1" 'BEGIN {
    for (i = 0; i < 100000; i++) {
      file = 1; meter = "roof"; month = "2026-11"; revision = 1; wh = 1
      '"$2"'
      if (inbox "/" file ".csv" != path) {
        close(path)
        path = inbox "/" file ".csv"
        print "meter,start,revision,wh" > path
      }
      print meter "," month "-01T12:00:00+09:00," revision "," wh > path
    }
  }'

  code=0
  timeout 30 "$PROGRAM" "$1" archive --today 9999-01-01 > report || code=$?
  if [ "$code" != "$3" ] || ! grep -qxF "Would close $4." report; then
    echo "many $1: exit code $code (124 is a timeout), and: $(tail -2 report)"
    exit 1
  fi
}

check repeats '' 0 '1 month, remove 1 original and leave 0'
check revisions 'revision = 100000 - i' 0 '1 month, remove 1 original and leave 0'
check conflicts 'wh = i' 1 '0 months, remove 0 originals and leave 1'
check files 'file = i; meter = i' 0 '100,000 months, remove 100,000 originals and leave 0'
check months 'month = sprintf("%04d-%02d", 1 + i / 12, 1 + i % 12)' 0 \
  '100,000 months, remove 1 original and leave 0'
check meters 'meter = i' 0 '100,000 months, remove 1 original and leave 0'
